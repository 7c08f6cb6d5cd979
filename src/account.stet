// One rental's account. Nothing here reads a clock: `today` is the date at the facility.
import time { Date }
import server/store
import ./entries { Cents, CentsOrZero, Dispute, Entry, Reference, Ruling }

// A charge as it stands now. `cents` leaves out what has been waived.
data Bill { reference: Text, cents: CentsOrZero, due_on: Date, disputed: CentsOrZero = 0 }
  where disputed <= cents

data Receipt { reference: Text, cents: Cents, has_bounced: Bool = false }

pub type Account { bills: List<Bill> = [], receipts: List<Receipt> = [] }
pub Account is store.Row

pub fn Account.new() -> Account { Account {} }

// Why an entry can't be posted.
pub table Refusal    | message: Literal {
  unknown_payment    | "This rental has no payment with that reference."
  already_bounced    | "That payment has already bounced."
  unknown_charge     | "This rental has no charge with that reference."
  already_disputed   | "That charge already has an open dispute."
  more_than_charged  | "A dispute can't be for more than is left of the charge."
  not_disputed       | "That charge has no open dispute."
  more_than_disputed | "A ruling can't waive more than was disputed."
}

fn Account.paid(self) -> Int {
  @receipts.sum(receipt => if receipt.has_bounced { 0 } else { Int(receipt.cents) })
}

// Everything that is owed, even if it's disputed or not yet due. A credit is negative.
pub fn Account.balance(self) -> Int { @bills.sum(bill => Int(bill.cents)) - @paid() }

pub fn Account.disputed(self) -> Int { @bills.sum(bill => Int(bill.disputed)) }

// What is unpaid and undisputed of the charges that are at least `days` late on `day`. Payments go
// to the oldest charges first.
fn Account.late_by(self, days: Int, day: Date) -> Int {
  billed = @bills.sum(bill => {
    if time.days_between(bill.due_on, day) >= days { bill.cents - bill.disputed } else { 0 }
  })

  max(billed - @paid(), 0)
}

pub fn Account.overdue(self, today: Date) -> Int { @late_by(1, today) }

// The caller makes sure that `reference` is new to this account.
pub fn Account.post(edit self, reference: Reference, entry: Entry) {
  match entry {
    :charge(charge) => @bills.push(Bill { reference, cents: charge.cents, due_on: charge.due_on })
    :payment(payment) => @receipts.push(Receipt { reference, cents: payment.cents })
    :bounce(bounce) => @bounce(bounce.payment)
    :dispute(dispute) => @open_dispute(dispute)
    :ruling(ruling) => @close_dispute(ruling)
  }
}

fn Account.bounce(edit self, payment: Str) {
  at = @receipts.find_where(receipt => receipt.reference == payment)
    else fail Refusal.unknown_payment
  if @receipts[at].has_bounced { fail Refusal.already_bounced }
  @receipts[at].has_bounced = true
}

fn Account.find_bill(self, charge: Str) -> Int {
  @bills.find_where(bill => bill.reference == charge) else fail Refusal.unknown_charge
}

fn Account.open_dispute(edit self, dispute: Dispute) {
  at = @find_bill(dispute.charge)
  bill = @bills[at]
  if bill.disputed > 0 { fail Refusal.already_disputed }
  if dispute.cents > bill.cents { fail Refusal.more_than_charged }
  @bills[at] = Bill { ..bill, disputed: dispute.cents }
}

fn Account.close_dispute(edit self, ruling: Ruling) {
  at = @find_bill(ruling.charge)
  bill = @bills[at]
  if bill.disputed == 0 { fail Refusal.not_disputed }
  if ruling.waived_cents > bill.disputed { fail Refusal.more_than_disputed }
  @bills[at] = Bill { ..bill, cents: bill.cents - ruling.waived_cents, disputed: 0 }
}
