// When a notice counts, when its step begins, and what ends it.
part of account

// The least that had been unpaid and undisputed, ever since a notice's day of delivery ended, of
// the charges that were at least `days_late` days late on that day.
data Debt { cents: Int, days_late: DaysOverdue }

// How the account stood when a notice was recorded.
data Figures {
  ground: Debt,  // Why it counted: the debt that was late enough for its step.
  demand: Debt,  // What it was about: all that was overdue.
  minimum: Cents,
  undisputed: [Int],  // of each bill that the account had
  receipt_count: Size,
}

// A notice keeps the figures that it was recorded with, so that a later change of policy can't
// alter what the tenant was told.
pub data ServedNotice {
  step: Step,
  delivered_on: Date,
  waiting_days: WaitingDays,
  saved: SavedFigures? = none,  // Read this by `figures`.
}

pub ServedNotice is store.Row { saved as "ground" }

pub fn ServedNotice.has_run_out(self, today: Date) -> Bool {
  time.days_between(@delivered_on, today) > @waiting_days
}

pub fn ServedNotice.last_waiting_day(self) -> Date {
  @delivered_on.plus_days(@waiting_days)
    else panic("a notice is delivered long before the year 9999")
}

// --- When a step begins ---

// A step includes those before it, so it waits for their notices too.
pub fn Account.is_under(self, step: Step, today: Date) -> Bool {
  claim result == @has_earned(step, today)

  @has_waited_out(step, today) and not @is_paid_up(today)
}

fn Account.has_waited_out(self, step: Step, today: Date) -> Bool {
  Int(step) < @notices.size and @notices[..Int(step) + 1].all(notice => notice.has_run_out(today))
}

// --- Recording a notice ---

// Returns the step whose notice would count if it were delivered today.
pub fn Account.notice_due(self, policy: Policy, today: Date) -> Step? {
  claim every due: Step {
    (result == some(due)) == @is_proper(Notice { step: due, delivered_on: today }, policy, today)
  }

  step = try Step.all.get(@notices.size)
  notice = Notice { step, delivered_on: today }
  if @refusal_of(notice, policy, today) is none { step } else { none }
}

fn Account.refusal_of(self, notice: Notice, policy: Policy, today: Date) -> Refusal? {
  claim (result is none) == @is_proper(notice, policy, today)

  Notice { step, delivered_on } = notice
  if Int(step) != @notices.size { return :out_of_order }
  if delivered_on > today { return :not_yet_delivered }
  if @fresh_start is some(day) and delivered_on < day { return :spent_notice }

  days = policy.rule_for(step).days_overdue
  late = @late_by(days, delivered_on)
  if late < policy.min_overdue_cents { return :not_overdue_enough }
  if late - @come_back(days, delivered_on) < policy.min_overdue_cents { return :spent_notice }
  none
}

fn Account.serve(edit self, notice: Notice, policy: Policy, today: Date) {
  if @refusal_of(notice, policy, today) is some(refusal) { fail refusal }
  Notice { step, delivered_on } = notice
  StepRule { days_overdue, waiting_days } = policy.rule_for(step)
  undisputed = @bills.map(bill => bill.cents - bill.disputed)
  figures = Figures {
    ground: @debt(days_overdue, delivered_on),
    demand: @debt(1, delivered_on),
    minimum: policy.min_overdue_cents,
    undisputed,
    receipt_count: @receipts.size,
  }

  @notices.push(ServedNotice { step, delivered_on, waiting_days, saved: figures.to_save() })
}

fn Account.debt(self, days_late: DaysOverdue, delivered_on: Date) -> Debt {
  Debt { cents: @late_by(days_late, delivered_on) - @come_back(days_late, delivered_on), days_late }
}

// What a payment, a bounce, a dispute or a ruling added to the undisputed debt, which is negative
// if it took some away. `due_on` is that of the charge, if it was about one.
data Adjustment { made_on: Date, cents: Int, due_on: Date? }

fn Account.note(edit self, adjustment: Adjustment) {
  if adjustment.cents > 0 or not @adjustments.is_empty() { @adjustments.push(adjustment) }
}

// How far bounces and rulings have raised the debt that was `days` late on `day`, above the lowest
// that it has been since that day ended.
fn Account.come_back(self, days: Int, day: Date) -> Int {
  claim result == come_back_spec(@adjustments, days, day)

  var cents = 0
  for adjustment in @adjustments {
    if adjustment.made_on <= day {
      cents = 0
    } else if adjustment.bears_on(days, day) {
      cents = max(cents + adjustment.cents, 0)
    }
  }

  cents
}

fn Adjustment.bears_on(self, days: Int, day: Date) -> Bool {
  time.days_between(@due_on else return true, day) >= days
}

// --- What ends a notice ---

fn Account.withdraw(edit self, step: Step) {
  if Int(step) >= @notices.size { fail Refusal.no_such_notice }
  @notices.truncate(Int(step))
}

// Call this once a payment or a dispute has been applied. The first notice that it ends is spent
// for good, and so are the later ones.
fn Account.spend_notices_ended_by(edit self, relief: Entry, today: Date) {
  claim @has_ended_notices(old self, relief, today)

  first = @notices.find_where(notice => @is_ended(notice, relief, today)) else return
  @notices.truncate(first)
  @fresh_start = today
}

// Until its step begins, a notice is met once too little is left of its demand. At any time, a
// dispute undermines it if too little is left of its ground.
fn Account.is_ended(self, notice: ServedNotice, relief: Entry, today: Date) -> Bool {
  claim result == @is_ended_spec(notice, self, relief, today)

  figures = notice.figures() else return @is_ended_by_earlier_rules(notice, relief, today)
  Figures { ground, minimum, undisputed, .. } = figures
  is_met = not @has_waited_out(notice.step, today)
    and @notice_demand_left(figures, notice.delivered_on) < minimum
  if is_met { return true }
  relief is :dispute(_) and @notice_ground_left(ground, undisputed, notice.delivered_on) < minimum
}

// This starts from the notice's own sum, so that no debt that has been posted or has come back
// since it was recorded gets any of the money.
fn Account.notice_demand_left(self, figures: Figures, delivered_on: Date) -> Int {
  claim result == @notice_demand_left_spec(figures, delivered_on)

  Figures { demand, undisputed, receipt_count, .. } = figures
  paid_since = @receipts[receipt_count..].sum(receipt => receipt.credit())
  demand.cents - paid_since - demand.fall(undisputed, @bills, delivered_on)
}

// Only disputes come off this, and payments don't.
fn Account.notice_ground_left(self, ground: Debt, undisputed: [Int], delivered_on: Date) -> Int {
  claim result == @notice_ground_left_spec(ground, undisputed, delivered_on)

  ground.cents - ground.fall(undisputed, @bills_to_judge(undisputed), delivered_on)
}

// How far this debt's charges have fallen from the `undisputed` amounts that its notice kept.
fn Debt.fall(self, undisputed: [Int], bills: [Bill], delivered_on: Date) -> Int {
  claim result == fall_spec(known_to(undisputed, bills), undisputed, @days_late, delivered_on)

  var fall = 0
  for at, was in undisputed {
    bill = bills[at]
    if time.days_between(bill.due_on, delivered_on) >= @days_late {
      fall += max(was - (bill.cents - bill.disputed), 0)
    }
  }

  fall
}

// Returns the bills that a notice was recorded with, as they stand now, but with a late fee all in
// dispute if its rent has since fallen too low to draw it.
fn Account.bills_to_judge(self, undisputed: [Int]) -> List<Bill> {
  claim result == @bills_to_judge_spec(undisputed)

  @bills[..undisputed.size].map(bill => {
    FeeOrigin { rent_bill, fee } = bill.origin else return bill
    rent = @bills[rent_bill]
    has_fallen = rent.cents - rent.disputed <= fee < undisputed[rent_bill]
    if has_fallen { Bill { ..bill, disputed: bill.cents } } else { bill }
  })
}
