// The terms that the claims use. They are kept apart from the code that they check, so that one
// slip can't change both. A term whose name ends in `_spec` checks the function with the rest of
// its name.
part of account

// --- Balances ---

// The undisputed amount of the charges that were due `days` or more before `day`.
spec fn billed_late(bills: [Bill], days: Int, day: Date) -> Int {
  bills.sum(bill => if time.days_between(bill.due_on, day) >= days {
    bill.cents - bill.disputed
  } else {
    0
  })
}

spec fn cleared(receipts: [Receipt]) -> Int {
  receipts.sum(receipt => if receipt.has_bounced { 0 } else { receipt.cents })
}

// What the payments fall short of those charges. It checks `late_by`.
pub spec fn Account.shortfall(self, days: Int, day: Date) -> Int {
  billed_late(@bills, days, day) - cleared(@receipts)
}

// The same for the charges that were due before `day`, if only the first `count` had been posted.
spec fn Account.owed_of_first_bills_spec(self, count: Int, day: Date) -> Int {
  billed_late(@bills[..count.clamp(0, @bills.size)], 1, day) - cleared(@receipts)
}

pub spec fn Account.is_in_arrears(self, day: Date) -> Bool { @shortfall(1, day) > 0 }

spec fn Account.balance_spec(self) -> Int { @bills.sum(bill => bill.cents) - cleared(@receipts) }

// --- Late fees ---

// What the bill at this position adds to the debt on those that were posted and due before it.
pub spec fn Account.fee_rent_unpaid_oldest_first_spec(self, at: Int) -> Int {
  bill = @bills.get(at) else return 0
  earlier = @owed_of_first_bills_spec(at, bill.due_on)
  max(earlier + bill.cents - bill.disputed, 0) - max(earlier, 0)
}

// What is left of that bill if it gets all the payments that were in time for it.
pub spec fn Account.fee_rent_unpaid_in_time_spec(self, at: Int, days: Int, day: Date) -> Int {
  bill = @bills.get(at) else return 0
  bill.cents - bill.disputed - cleared_in_time(@receipts, at, days, day)
}

spec fn cleared_in_time(receipts: [Receipt], at: Int, days: Int, day: Date) -> Int {
  receipts.sum(receipt => if receipt.is_in_time(at, days, day) and not receipt.has_bounced {
    receipt.cents
  } else {
    0
  })
}

// It was recorded after the bill at this position, and before `days` had passed since `day`.
spec fn Receipt.is_in_time(self, at: Int, days: Int, day: Date) -> Bool {
  @recorded is some(recorded)
    and at < recorded.bill_count
    and time.days_between(day, recorded.on) < days
}

// --- Notices ---

// The tenant is in arrears, and the notices of this step and all earlier ones have been delivered
// and waited out. It checks `is_under`.
pub spec fn Account.has_earned(self, step: Step, day: Date) -> Bool {
  @is_in_arrears(day) and @is_wait_over(step, day)
}

spec fn Account.is_wait_over(self, step: Step, day: Date) -> Bool {
  @notices.size > Int(step) and every notice in @notices {
    if Int(notice.step) <= Int(step) {
      time.days_between(notice.delivered_on, day) >= notice.waiting_days + 1
    }
  }
}

spec fn come_back_spec(adjustments: [Adjustment], days: Int, day: Date) -> Int {
  claim result >= 0

  last = adjustments.last() else return 0
  if last.made_on <= day { return 0 }
  earlier = come_back_spec(adjustments[..adjustments.size - 1], days, day)
  if last.due_on is some(due_on) and time.days_between(due_on, day) < days { return earlier }
  max(earlier + last.cents, 0)
}

// The lowest that `shortfall(days, day)` has been since `day` ended, as `post` claims.
spec fn Account.least_shortfall(self, days: Int, day: Date) -> Int {
  @shortfall(days, day) - come_back_spec(@adjustments, days, day)
}

spec fn rule_of(policy: Policy, step: Step) -> StepRule {
  match step {
    :curfew => policy.curfew
    :lockout => policy.lockout
    :overlock => policy.overlock
  }
}

// The notice is the next one, has been delivered and isn't spent, and its debt has been as old and
// as large as the policy asks ever since. It checks `refusal_of`.
spec fn Account.is_proper(self, notice: Notice, policy: Policy, today: Date) -> Bool {
  days = rule_of(policy, notice.step).days_overdue
  Int(notice.step) == @notices.size
    and notice.delivered_on <= today
    and (if @fresh_start is some(day) { day <= notice.delivered_on })
    and @shortfall(days, notice.delivered_on) >= policy.min_overdue_cents
    and @least_shortfall(days, notice.delivered_on) >= policy.min_overdue_cents
}

// `served` is what this account keeps of a notice that it accepts.
spec fn Account.is_served_as(self, served: ServedNotice, notice: Notice, policy: Policy) -> Bool {
  rule = rule_of(policy, notice.step)
  served.step == notice.step
    and served.delivered_on == notice.delivered_on
    and served.waiting_days == rule.waiting_days
    and served.figures() is some(figures)
    and figures.ground.cents == @least_shortfall(rule.days_overdue, notice.delivered_on)
    and figures.ground.days_late == rule.days_overdue
    and figures.demand.cents == @least_shortfall(1, notice.delivered_on)
    and figures.demand.days_late == 1
    and figures.minimum == policy.min_overdue_cents
    and figures.receipt_count == @receipts.size
    and figures.undisputed.size == @bills.size
    and every at, bill in @bills { figures.undisputed[at] == bill.cents - bill.disputed }
}

// The notices are those of `was`, up to the first that this payment or dispute has just ended.
spec fn Account.has_ended_notices(self, was: Account, relief: Entry, today: Date) -> Bool {
  @notices.is_prefix_of(was.notices)
    and (every kept in @notices { not @is_ended_spec(kept, was, relief, today) })
    and if was.notices.get(@notices.size) is some(lost) { @is_ended_spec(lost, was, relief, today) }
}

// Less than its minimum is left of its demand, and its step hadn't begun in `was`. Or the entry is
// a dispute, and less than that is left of its ground.
spec fn Account.is_ended_spec(
  self,
  notice: ServedNotice,
  was: Account,
  relief: Entry,
  today: Date,
) -> Bool {
  figures = notice.figures() else return @is_ended_by_earlier_rules_spec(notice, was, relief, today)
  demand_left = @notice_demand_left_spec(figures, notice.delivered_on)
  ground_left = @notice_ground_left_spec(figures.ground, figures.undisputed, notice.delivered_on)
  (demand_left < figures.minimum and not was.is_wait_over(notice.step, today))
    or (ground_left < figures.minimum and relief is :dispute(_))
}

// What a notice was about, less what has been paid and disputed of it since it was recorded.
spec fn Account.notice_demand_left_spec(self, figures: Figures, delivered_on: Date) -> Int {
  Figures { demand, undisputed, receipt_count, .. } = figures
  demand.cents
    - cleared(@receipts[min(receipt_count, @receipts.size)..])
    - fall_spec(known_to(undisputed, @bills), undisputed, demand.days_late, delivered_on)
}

// The debt that made a notice count, less the fall since it was recorded in the undisputed amount
// of each charge that was then late enough for it. A fee that has lost its rent comes off whole.
spec fn Account.notice_ground_left_spec(
  self,
  ground: Debt,
  undisputed: [Int],
  delivered_on: Date,
) -> Int {
  ground.cents
    - fall_spec(@bills_to_judge_spec(undisputed), undisputed, ground.days_late, delivered_on)
}

spec fn fall_spec(bills: [Bill], undisputed: [Int], days: Int, day: Date) -> Int {
  claim result >= 0

  last = bills.last() else return 0
  earlier = fall_spec(bills[..bills.size - 1], undisputed, days, day)
  was = undisputed.get(bills.size - 1) else return earlier
  if time.days_between(last.due_on, day) < days { return earlier }
  earlier + max(was - (last.cents - last.disputed), 0)
}

// The bills that had been posted when a notice kept these amounts.
spec fn known_to(undisputed: [Int], bills: [Bill]) -> [Bill] {
  bills[..min(undisputed.size, bills.size)]
}

// A notice's charges as they are now, with nothing left undisputed of a fee that has lost its rent.
spec fn Account.bills_to_judge_spec(self, undisputed: [Int]) -> [Bill] {
  known_to(undisputed, @bills).map(bill => {
    if @has_lost_its_rent(bill, undisputed) { Bill { ..bill, disputed: bill.cents } } else { bill }
  })
}

// The bill is a late fee, and since the notice was recorded, its rent's undisputed amount has
// fallen from more than that fee to no more.
spec fn Account.has_lost_its_rent(self, bill: Bill, undisputed: [Int]) -> Bool {
  bill.origin is some(origin)
    and undisputed.get(origin.rent_bill) is some(was)
    and @bills.get(origin.rent_bill) is some(rent)
    and was > origin.fee
    and rent.cents - rent.disputed <= origin.fee
}

// --- Posting an entry ---

pub spec fn Account.accepts(self, entry: Entry, policy: Policy, today: Date) -> Bool {
  match entry {
    :charge(_) | :payment(_) => true
    :bounce(bounce) => @receipt_at(bounce.payment) is some(at) and not @receipts[at].has_bounced
    :dispute(dispute) => @bill_at(dispute.charge) is some(at)
      and @bills[at].disputed == 0
      and dispute.cents <= @bills[at].cents
    :ruling(ruling) => @bill_at(ruling.charge) is some(at)
      and @bills[at].disputed > 0
      and ruling.waived_cents <= @bills[at].disputed
    :notice(notice) => @is_proper(notice, policy, today)
    :withdrawal(withdrawal) => Int(withdrawal.step) < @notices.size
  }
}

// What an entry does to the notices of `was`, if it leaves the account in arrears.
spec fn Account.has_notices_after(
  self,
  was: Account,
  entry: Entry,
  policy: Policy,
  today: Date,
) -> Bool {
  match entry {
    :notice(notice) => @notices.last() is some(served)
      and @notices == was.notices + [served]
      and was.is_served_as(served, notice, policy)
    :withdrawal(withdrawal) =>
      @notices.is_prefix_of(was.notices) and @notices.size == Int(withdrawal.step)
    :payment(_) | :dispute(_) => @has_ended_notices(was, entry, today)
    :charge(_) | :bounce(_) | :ruling(_) => @notices == was.notices
  }
}

// A reference names the first bill or receipt that has it.
spec fn Account.bill_at(self, reference: Str) -> Int? {
  @bills.find_where(bill => bill.reference == reference)
}

spec fn Account.receipt_at(self, reference: Str) -> Int? {
  @receipts.find_where(receipt => receipt.reference == reference)
}

// What an entry that is accepted adds to `shortfall(days, day)`.
spec fn Account.effect_of(self, entry: Entry, days: Int, day: Date) -> Int {
  match entry {
    :charge(charge) => if time.days_between(charge.due_on, day) >= days { charge.cents } else { 0 }
    :payment(payment) => -payment.cents
    :bounce(bounce) => if @receipt_at(bounce.payment) is some(at) { @receipts[at].cents } else { 0 }
    :dispute(dispute) => {
      at = @bill_at(dispute.charge) else return 0
      if time.days_between(@bills[at].due_on, day) >= days { -dispute.cents } else { 0 }
    }
    :ruling(ruling) => {
      at = @bill_at(ruling.charge) else return 0
      upheld = @bills[at].disputed - ruling.waived_cents
      if time.days_between(@bills[at].due_on, day) >= days { upheld } else { 0 }
    }
    :notice(_) | :withdrawal(_) => 0
  }
}

// The account has this one charge more than `was`, and the same payments.
pub spec fn Account.has_gained(self, was: Account, reference: Reference, charge: Charge) -> Bool {
  @has_bills_after(was, reference, :charge(charge), none) and @receipts == was.receipts
}

// The bills are those of `was`, with just what this entry does to them.
spec fn Account.has_bills_after(
  self,
  was: Account,
  reference: Reference,
  entry: Entry,
  drawn_by: Size?,
) -> Bool {
  match entry {
    :charge(charge) => @bills
      == was.bills + [
        Bill {
          reference,
          cents: charge.cents,
          due_on: charge.due_on,
          disputed: 0,
          origin: drawn_by.map(rent_bill => FeeOrigin { rent_bill, fee: charge.cents }),
        },
      ]
    :dispute(dispute) => was.bill_at(dispute.charge) is some(at)
      and dispute.cents <= was.bills[at].cents
      and @bills == was.bills.with_item_at(at, Bill { ..was.bills[at], disputed: dispute.cents })
    :ruling(ruling) => was.bill_at(ruling.charge) is some(at)
      and ruling.waived_cents <= was.bills[at].cents
      and @bills == was.bills.with_item_at(at, Bill {
        ..was.bills[at],
        cents: was.bills[at].cents - ruling.waived_cents,
        disputed: 0,
      })
    :payment(_) | :bounce(_) | :notice(_) | :withdrawal(_) => @bills == was.bills
  }
}

spec fn Account.has_receipts_after(
  self,
  was: Account,
  reference: Reference,
  entry: Entry,
  today: Date,
) -> Bool {
  match entry {
    :payment(payment) => @receipts
      == was.receipts + [
        Receipt {
          reference,
          cents: payment.cents,
          has_bounced: false,
          recorded: Recorded { on: today, bill_count: was.bills.size },
        },
      ]
    :bounce(bounce) => was.receipt_at(bounce.payment) is some(at)
      and @receipts
        == was.receipts.with_item_at(at, Receipt { ..was.receipts[at], has_bounced: true })
    :charge(_) | :dispute(_) | :ruling(_) | :notice(_) | :withdrawal(_) => @receipts == was.receipts
  }
}
