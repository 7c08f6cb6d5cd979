// The terms that the claims use. They are kept apart from the code that they check.
part of account

// What the payments fall short of the undisputed charges that were due `days` or more before `day`.
pub spec fn Account.shortfall(self, days: Int, day: Date) -> Int {
  @bills.sum(bill => if time.days_between(bill.due_on, day) >= days {
    bill.cents - bill.disputed
  } else {
    0
  }) - @receipts.sum(receipt => if receipt.has_bounced { 0 } else { receipt.cents })
}

pub spec fn Account.is_in_arrears(self, day: Date) -> Bool { @shortfall(1, day) > 0 }

spec fn Account.net(self) -> Int {
  @bills.sum(bill => bill.cents)
    - @receipts.sum(receipt => if receipt.has_bounced { 0 } else { receipt.cents })
}

// The tenant is in arrears, and the notices of this step and all earlier ones have been delivered
// and waited out.
pub spec fn Account.has_earned(self, step: Step, day: Date) -> Bool {
  @is_in_arrears(day) and @notices.size > Int(step) and every notice in @notices {
    if Int(notice.step) <= Int(step) {
      time.days_between(notice.delivered_on, day) >= notice.waiting_days + 1
    }
  }
}

spec fn Account.may_serve(
  self,
  delivered: Notice,
  served: ServedNotice,
  policy: Policy,
  today: Date,
) -> Bool {
  rule = match delivered.step {
    :curfew => policy.curfew
    :lockout => policy.lockout
    :overlock => policy.overlock
  }

  served.step == delivered.step
    and served.delivered_on == delivered.delivered_on
    and served.waiting_days == rule.waiting_days
    and served.delivered_on <= today
    and @shortfall(rule.days_overdue, served.delivered_on) >= policy.min_overdue_cents
}

// A reference names the first bill or receipt that has it.
spec fn Account.bill_at(self, reference: Str) -> Int? {
  @bills.find_where(bill => bill.reference == reference)
}

spec fn Account.receipt_at(self, reference: Str) -> Int? {
  @receipts.find_where(receipt => receipt.reference == reference)
}

// What an entry that is accepted adds to `shortfall(days, day)`.
spec fn Account.effect_of(self, entry: Entry, days: Int, day: Date) -> Int {
  match entry {
    :charge(charge) => if time.days_between(charge.due_on, day) >= days { charge.cents } else { 0 }
    :payment(payment) => -payment.cents
    :bounce(bounce) => if @receipt_at(bounce.payment) is some(at) { @receipts[at].cents } else { 0 }
    :dispute(dispute) => {
      at = @bill_at(dispute.charge) else return 0
      if time.days_between(@bills[at].due_on, day) >= days { -dispute.cents } else { 0 }
    }
    :ruling(ruling) => {
      at = @bill_at(ruling.charge) else return 0
      upheld = @bills[at].disputed - ruling.waived_cents
      if time.days_between(@bills[at].due_on, day) >= days { upheld } else { 0 }
    }
    :notice(_) | :withdrawal(_) => 0
  }
}

// The bills are those of `was`, with just what this entry does to them.
spec fn Account.has_bills_after(self, was: Account, reference: Reference, entry: Entry) -> Bool {
  match entry {
    :charge(charge) => @bills
      == was.bills + [Bill { reference, cents: charge.cents, due_on: charge.due_on, disputed: 0 }]
    :dispute(dispute) => was.bill_at(dispute.charge) is some(at)
      and dispute.cents <= was.bills[at].cents
      and @bills == was.bills.with_item_at(at, Bill { ..was.bills[at], disputed: dispute.cents })
    :ruling(ruling) => was.bill_at(ruling.charge) is some(at)
      and ruling.waived_cents <= was.bills[at].cents
      and @bills == was.bills.with_item_at(at, Bill {
        ..was.bills[at],
        cents: was.bills[at].cents - ruling.waived_cents,
        disputed: 0,
      })
    :payment(_) | :bounce(_) | :notice(_) | :withdrawal(_) => @bills == was.bills
  }
}

spec fn Account.has_receipts_after(self, was: Account, reference: Reference, entry: Entry) -> Bool {
  match entry {
    :payment(payment) =>
      @receipts == was.receipts + [Receipt { reference, cents: payment.cents, has_bounced: false }]
    :bounce(bounce) => was.receipt_at(bounce.payment) is some(at)
      and @receipts
        == was.receipts.with_item_at(at, Receipt { ..was.receipts[at], has_bounced: true })
    :charge(_) | :dispute(_) | :ruling(_) | :notice(_) | :withdrawal(_) => @receipts == was.receipts
  }
}
