// When a notice counts, when its step begins, and what ends it.
part of account

// What a notice was about: `cents` of the charges that were due before its delivery had been unpaid
// and undisputed ever since. The account had `receipt_count` payments when it was recorded.
pub data Demand { cents: Int, receipt_count: Size }

// Why a notice counted: `cents` had been `days_overdue` days late ever since its delivery, and that
// was at least `minimum`.
pub data Ground {
  cents: Int,
  days_overdue: DaysOverdue,
  minimum: Cents,

  // For each bill that the account had when the notice was recorded, its undisputed amount then.
  undisputed: List<Int>,
  demand: Demand? = none,  // A notice that an earlier build saved has none.
}

// A notice keeps the figures that it was recorded with, so that a later change of policy can't
// alter what the tenant was told.
pub data ServedNotice {
  step: Step,
  delivered_on: Date,
  waiting_days: WaitingDays,
  ground: Ground? = none,  // A notice that an earlier build saved has none.
}

pub fn ServedNotice.has_run_out(self, today: Date) -> Bool {
  time.days_between(@delivered_on, today) > @waiting_days
}

pub fn ServedNotice.last_waiting_day(self) -> Date {
  @delivered_on.plus_days(@waiting_days)
    else panic("a notice is delivered long before the year 9999")
}

// A step includes those before it, so it waits for their notices too.
pub fn Account.is_under(self, step: Step, today: Date) -> Bool {
  claim result == @has_earned(step, today)

  @has_waited_out(step, today) and not @is_paid_up(today)
}

fn Account.has_waited_out(self, step: Step, today: Date) -> Bool {
  Int(step) < @notices.size and @notices[..Int(step) + 1].all(notice => notice.has_run_out(today))
}

// Returns the step whose notice would count if it were delivered today.
pub fn Account.notice_due(self, policy: Policy, today: Date) -> Step? {
  claim every due: Step {
    (result == some(due)) == @is_proper(Notice { step: due, delivered_on: today }, policy, today)
  }

  step = try Step.all.get(@notices.size)
  notice = Notice { step, delivered_on: today }
  if @refusal_of(notice, policy, today) is none { step } else { none }
}

fn Account.refusal_of(self, notice: Notice, policy: Policy, today: Date) -> Refusal? {
  claim (result is none) == @is_proper(notice, policy, today)

  Notice { step, delivered_on } = notice
  if Int(step) != @notices.size { return :out_of_order }
  if delivered_on > today { return :not_yet_delivered }
  if @fresh_start is some(day) and delivered_on < day { return :spent_notice }

  days = policy.rule_for(step).days_overdue
  late = @late_by(days, delivered_on)
  if late < policy.min_overdue_cents { return :not_overdue_enough }
  if late - @come_back(days, delivered_on) < policy.min_overdue_cents { return :spent_notice }
  none
}

fn Account.serve(edit self, notice: Notice, policy: Policy, today: Date) {
  if @refusal_of(notice, policy, today) is some(refusal) { fail refusal }
  Notice { step, delivered_on } = notice
  StepRule { days_overdue, waiting_days } = policy.rule_for(step)
  ground = Ground {
    cents: @least_late_by(days_overdue, delivered_on),
    days_overdue,
    minimum: policy.min_overdue_cents,
    undisputed: @bills.map(bill => bill.cents - bill.disputed),
    demand: Demand { cents: @least_late_by(1, delivered_on), receipt_count: @receipts.size },
  }

  @notices.push(ServedNotice { step, delivered_on, waiting_days, ground })
}

fn Account.withdraw(edit self, step: Step) {
  if Int(step) >= @notices.size { fail Refusal.no_such_notice }
  @notices.truncate(Int(step))
}

// What a payment, a bounce, a dispute or a ruling added to the undisputed debt, which is negative
// if it took some away. `due_on` is that of the charge, if it was about one.
data Adjustment { made_on: Date, cents: Int, due_on: Date? }

fn Account.note(edit self, adjustment: Adjustment) {
  if adjustment.cents > 0 or not @adjustments.is_empty() { @adjustments.push(adjustment) }
}

// How far bounces and rulings have raised the debt that was `days` late on `day`, above the lowest
// that it has been since that day ended.
fn Account.come_back(self, days: Int, day: Date) -> Int {
  claim result == come_back_spec(@adjustments, days, day)

  var cents = 0
  for adjustment in @adjustments {
    if adjustment.made_on <= day {
      cents = 0
    } else if adjustment.bears_on(days, day) {
      cents = max(cents + adjustment.cents, 0)
    }
  }

  cents
}

// The lowest that `late_by(days, day)` has been since that day ended, if that's above 0.
fn Account.least_late_by(self, days: Int, day: Date) -> Int {
  @late_by(days, day) - @come_back(days, day)
}

fn Adjustment.bears_on(self, days: Int, day: Date) -> Bool {
  time.days_between(@due_on else return true, day) >= days
}

// Until its step begins, a notice is met once too little is left of what it was about.
fn Account.is_met(self, notice: ServedNotice, today: Date) -> Bool {
  claim result == @is_met_spec(notice, self, today)

  ground = notice.ground else return false
  not @has_waited_out(notice.step, today)
    and @notice_demand_left(ground, notice.delivered_on) < ground.minimum
}

// This starts from the notice's own sum, so that no debt that has been posted or has come back
// since it was recorded gets any of the money.
fn Account.notice_demand_left(self, ground: Ground, delivered_on: Date) -> Int {
  claim result == @notice_demand_left_spec(ground, delivered_on)

  demand = ground.demand else return @owed_of_first_bills(ground.undisputed.size, delivered_on)
  paid_since = @receipts[demand.receipt_count..].sum(receipt => receipt.credit())
  demand.cents - paid_since - ground.fall(@bills, 1, delivered_on)
}

// How far the undisputed amounts have fallen since a notice was recorded, of the charges that were
// at least `days` late on `day`.
fn Ground.fall(self, bills: [Bill], days: Int, day: Date) -> Int {
  claim result == fall_spec(known_to(self, bills), self, days, day)

  var fall = 0
  for at, was in @undisputed {
    bill = bills[at]
    if time.days_between(bill.due_on, day) >= days {
      fall += max(was - (bill.cents - bill.disputed), 0)
    }
  }

  fall
}

// Whether the disputes since a notice was recorded leave too little of the debt that made it count.
// `due_on` is that of the charge that has just been disputed.
fn Account.is_undermined(self, notice: ServedNotice, due_on: Date) -> Bool {
  claim result == @is_undermined_spec(notice, due_on)

  // Without a ground, a notice falls only when nothing is left from before its delivery.
  ground =
    notice.ground else return due_on < notice.delivered_on and @is_paid_up(notice.delivered_on)

  @notice_ground_left(ground, notice.delivered_on) < ground.minimum
}

fn Account.notice_ground_left(self, ground: Ground, delivered_on: Date) -> Int {
  claim result == @notice_ground_left_spec(ground, delivered_on)

  ground.cents - ground.fall(@bills_to_judge(ground), ground.days_overdue, delivered_on)
}

// Returns the bills that a notice was recorded with, as they stand now, but with a late fee all in
// dispute if its rent has since fallen too low to draw it.
fn Account.bills_to_judge(self, ground: Ground) -> List<Bill> {
  claim result == @bills_to_judge_spec(ground)

  @bills[..ground.undisputed.size].map(bill => {
    FeeOrigin { rent_bill, fee } = bill.origin else return bill
    rent = @bills[rent_bill]
    has_fallen = rent.cents - rent.disputed <= fee < ground.undisputed[rent_bill]
    if has_fallen { Bill { ..bill, disputed: bill.cents } } else { bill }
  })
}

// Ends this notice and the later ones for good.
fn Account.spend_from(edit self, first: Int, today: Date) {
  @notices.truncate(first)
  @fresh_start = today
}
