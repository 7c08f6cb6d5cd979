// One rental's account: its charges, its payments, and how an entry is posted to it. Nothing here
// or in its parts reads a clock: `today` is the date at the facility.
part account_fees, account_notices, account_histories, account_terms, earlier/accounts

import time { Date }
import server/store
import ./entries { Cents, CentsOrZero, Charge, Dispute, Entry, Notice, Reference, Ruling }
import ./late_fee { PendingFee }
import ./policy { DaysOverdue, Policy, Step, StepRule, WaitingDays }

// The position of the rent that drew a late fee, and what that fee was before any of it was waived.
data FeeOrigin { rent_bill: Size, fee: Cents }

// A charge as it stands now. `cents` leaves out what has been waived.
data Bill {
  reference: Text,
  cents: CentsOrZero,
  due_on: Date,
  disputed: CentsOrZero = 0,
  origin: FeeOrigin? = none,  // Only a late fee has one, unless an earlier build posted it.
} where disputed <= cents

fn Bill.new(reference: Str, charge: Charge, drawn_by: Size?) -> Bill {
  origin = drawn_by.map(rent_bill => FeeOrigin { rent_bill, fee: charge.cents })
  Bill { reference, cents: charge.cents, due_on: charge.due_on, origin }
}

data Receipt {
  reference: Text,
  cents: Cents,
  has_bounced: Bool = false,
  recorded: Recorded? = none,  // A payment that an earlier build saved has none.
}

// The day on which a payment was recorded, and how many bills the account then had.
data Recorded { on: Date, bill_count: Size }

pub type Account {
  bills: List<Bill> = [],
  receipts: List<Receipt> = [],

  // The notices about the present arrears, in the order of their steps, with none skipped.
  pub readonly notices: List<ServedNotice> = [],

  // The last day on which an entry found or left the account paid up, or a payment or a dispute
  // ended a notice. One that was delivered before then is spent, however late it's recorded.
  fresh_start: Date? = none,

  // These begin with the first that brought debt back, so most accounts have none.
  adjustments: List<Adjustment> = [],
}
  claim every at, notice in @notices { Int(notice.step) == at }

pub Account is store.Row {
  version = 2
  fn upgrade(take old: AccountV1) -> Account { old.upgraded() }
}

pub fn Account.new() -> Account { Account {} }

// Why an entry can't be posted.
pub table Refusal    | message: Literal {
  unknown_payment    | "This rental has no payment with that reference."
  already_bounced    | "That payment has already bounced."
  unknown_charge     | "This rental has no charge with that reference."
  already_disputed   | "That charge already has an open dispute."
  more_than_charged  | "A dispute can't be for more than is left of the charge."
  not_disputed       | "That charge has no open dispute."
  more_than_disputed | "A ruling can't waive more than was disputed."
  out_of_order       | "Notices go in order: one for curfew, one for lockout, and then one for overlock."
  not_yet_delivered  | "A notice can't be recorded before it's delivered."
  spent_notice       | "That notice is about arrears that were paid or disputed."
  not_overdue_enough | "On that day, the debt was too small or too recent for this notice."
  no_such_notice     | "That step has no notice to withdraw."
}

fn Receipt.credit(self) -> Int {
  if @has_bounced { 0 } else { @cents }
}

fn Account.paid(self) -> Int { @receipts.sum(receipt => receipt.credit()) }

// Everything that is owed, even if it's disputed or not yet due. A credit is negative.
pub fn Account.balance(self) -> Int {
  claim result == @balance_spec()

  @bills.sum(bill => Int(bill.cents)) - @paid()
}

pub fn Account.disputed(self) -> Int { @bills.sum(bill => Int(bill.disputed)) }

pub fn Account.has_bounced(self, payment: Str) -> Bool {
  @receipts.any(receipt => receipt.reference == payment and receipt.has_bounced)
}

// What is unpaid and undisputed of the charges that are at least `days` late on `day`. Payments go
// to the oldest charges first.
fn Account.late_by(self, days: Int, day: Date) -> Int {
  claim result == max(@shortfall(days, day), 0)

  billed = @bills.sum(bill => {
    if time.days_between(bill.due_on, day) >= days { bill.cents - bill.disputed } else { 0 }
  })

  max(billed - @paid(), 0)
}

// What the payments fall short of the undisputed charges that are among the first `count` and were
// due before `day`. It's negative if there is money left over.
fn Account.owed_of_first_bills(self, count: Size, day: Date) -> Int {
  claim result == @owed_of_first_bills_spec(count, day)

  billed =
    @bills[..count].sum(bill => if bill.due_on < day { bill.cents - bill.disputed } else { 0 })
  billed - @paid()
}

pub fn Account.overdue(self, today: Date) -> Int { @late_by(1, today) }

pub fn Account.is_paid_up(self, today: Date) -> Bool { @overdue(today) == 0 }

// The caller makes sure that `reference` is new to this account. If the entry is a late fee,
// `drawn_by` is the position of its rent.
pub fn Account.post(
  edit self,
  reference: Reference,
  entry: Entry,
  policy: Policy,
  today: Date,
  drawn_by: Size? = none,
) {
  claim succeeds == (old self).accepts(entry, policy, today)
  claim if fails { identical(self, old self) }

  // Payment in full is never refused, and leaves no notice for any later day to act on.
  claim if entry is :payment(payment) {
    succeeds and if payment.cents >= (old self).shortfall(1, today) { @notices.is_empty() }
  }

  // Anything less lifts no step that has begun.
  claim if entry is :payment(payment) and payment.cents < (old self).shortfall(1, today) {
    every step: Step {
      @has_earned(step, today) == (old self).has_earned(step, today)
    }
  }

  // The only way to gain a notice is for one to be delivered about a debt that warrants it.
  claim every notice in @notices {
    (old @notices).has(notice)
      or (entry is :notice(delivered)
        and (old self).is_proper(delivered, policy, today)
        and (old self).is_served_as(notice, delivered, policy))
  }

  claim if succeeds {
    match entry {
      :charge(charge) => @balance_spec() == (old self).balance_spec() + charge.cents
      :payment(payment) => @balance_spec() == (old self).balance_spec() - payment.cents
      :bounce(bounce) => any receipt in old @receipts {
        receipt.reference == bounce.payment
          and not receipt.has_bounced
          and @balance_spec() == (old self).balance_spec() + receipt.cents
      }
      :ruling(ruling) => @balance_spec() == (old self).balance_spec() - ruling.waived_cents
      :dispute(_) | :notice(_) | :withdrawal(_) => @balance_spec() == (old self).balance_spec()
    }
  }

  // Access goes by what is overdue, which moves by just the entry's amount, for debt of any age.
  claim if succeeds {
    every days: Int {
      every day: Date {
        @shortfall(days, day)
          == (old self).shortfall(days, day) + (old self).effect_of(entry, days, day)
      }
    }
  }

  claim if succeeds { @has_bills_after(old self, reference, entry, drawn_by) }
  claim if succeeds { @has_receipts_after(old self, reference, entry, today) }

  // A payment counts as bounced just from its bounce on.
  claim if succeeds {
    every payment: Text {
      @has_bounced(payment)
        == ((old self).has_bounced(payment)
          or (entry is :bounce(bounce) and bounce.payment == payment))
    }
  }

  // Notices end with the arrears, and before that only as the owner's rules say.
  claim if succeeds {
    if @is_in_arrears(today) {
      @has_notices_after(old self, entry, policy, today)
    } else {
      @notices.is_empty()
    }
  }

  // So a notice that is accepted is kept.
  claim if succeeds and entry is :notice(_) { @is_in_arrears(today) }

  // Each day on which notices are spent is remembered.
  claim if succeeds {
    is_settled = not (old self).is_in_arrears(today) or not @is_in_arrears(today)
    is_spent = (is_settled and entry is not :charge(_))
      or (entry is :payment(_) | :dispute(_) and @notices.size < old @notices.size)
    @fresh_start == if is_spent { some(today) } else { old @fresh_start }
  }

  // Only a charge that was due by then can add to the ground for a notice of an earlier day.
  claim if succeeds {
    every days: Int {
      every day: Date {
        least = (old self).least_shortfall(days, day)
        if day < today {
          @least_shortfall(days, day)
            == if entry is :charge(_) {
              least + (old self).effect_of(entry, days, day)
            } else {
              min(least, @shortfall(days, day))
            }
        }
      }
    }
  }

  was_paid_up = @is_paid_up(today)
  match entry {
    :charge(charge) => @bills.push(Bill(reference, charge, drawn_by))
    :payment(payment) => @pay(reference, payment.cents, today)
    :bounce(bounce) => @bounce(bounce.payment, today)
    :dispute(dispute) => @open_dispute(dispute, today)
    :ruling(ruling) => @close_dispute(ruling, today)
    :notice(notice) => @serve(notice, policy, today)
    :withdrawal(withdrawal) => @withdraw(withdrawal.step)
  }

  if entry is :payment(_) | :dispute(_) { @spend_notices_ended_by(entry, today) }

  // Time alone never ends arrears, so notices can't outlast theirs.
  if @is_paid_up(today) { @notices.clear() }

  // A charge may be posted long after it was due, as when old accounts are brought in.
  if entry is not :charge(_) and (was_paid_up or @is_paid_up(today)) { @fresh_start = today }
}

fn Account.pay(edit self, reference: Str, cents: Cents, today: Date) {
  recorded = Recorded { on: today, bill_count: @bills.size }
  @receipts.push(Receipt { reference, cents, recorded })
  @note(Adjustment { made_on: today, cents: -cents, due_on: none })
}

fn Account.bounce(edit self, payment: Str, today: Date) {
  at = @receipts.find_where(receipt => receipt.reference == payment)
    else fail Refusal.unknown_payment
  if @receipts[at].has_bounced { fail Refusal.already_bounced }
  @receipts[at].has_bounced = true
  @note(Adjustment { made_on: today, cents: @receipts[at].cents, due_on: none })
}

fn Account.find_bill(self, charge: Str) -> Int {
  @bills.find_where(bill => bill.reference == charge) else fail Refusal.unknown_charge
}

fn Account.open_dispute(edit self, dispute: Dispute, today: Date) {
  at = @find_bill(dispute.charge)
  bill = @bills[at]
  if bill.disputed > 0 { fail Refusal.already_disputed }
  if dispute.cents > bill.cents { fail Refusal.more_than_charged }
  @note(Adjustment { made_on: today, cents: -dispute.cents, due_on: bill.due_on })
  @bills[at] = Bill { ..bill, disputed: dispute.cents }
}

fn Account.close_dispute(edit self, ruling: Ruling, today: Date) {
  at = @find_bill(ruling.charge)
  bill = @bills[at]
  if bill.disputed == 0 { fail Refusal.not_disputed }
  if ruling.waived_cents > bill.disputed { fail Refusal.more_than_disputed }
  upheld = bill.disputed - ruling.waived_cents
  @note(Adjustment { made_on: today, cents: upheld, due_on: bill.due_on })
  @bills[at] = Bill { ..bill, cents: bill.cents - ruling.waived_cents, disputed: 0 }
}
