// One rental's account. Nothing here reads a clock: `today` is the date at the facility.
import time { Date }
import server/store
import ./entries { Cents, Entry, Reference }

data Bill { reference: Text, cents: Cents, due_on: Date }
data Receipt { reference: Text, cents: Cents, has_bounced: Bool = false }

pub type Account { bills: List<Bill> = [], receipts: List<Receipt> = [] }
pub Account is store.Row

pub fn Account.new() -> Account { Account {} }

// Why an entry can't be posted.
pub table Refusal | message: Literal {
  unknown_payment | "This rental has no payment with that reference."
  already_bounced | "That payment has already bounced."
}

fn Account.paid(self) -> Int {
  @receipts.sum(receipt => if receipt.has_bounced { 0 } else { Int(receipt.cents) })
}

// Everything that is owed, whether or not it's due yet. A credit is negative.
pub fn Account.balance(self) -> Int { @bills.sum(bill => Int(bill.cents)) - @paid() }

// What is unpaid of the charges that are at least `days` late on `day`. Payments go to the oldest
// charges first.
fn Account.late_by(self, days: Int, day: Date) -> Int {
  billed = @bills.sum(bill => {
    if time.days_between(bill.due_on, day) >= days { Int(bill.cents) } else { 0 }
  })

  max(billed - @paid(), 0)
}

pub fn Account.overdue(self, today: Date) -> Int { @late_by(1, today) }

// The caller makes sure that `reference` is new to this account.
pub fn Account.post(edit self, reference: Reference, entry: Entry) {
  match entry {
    :charge(charge) => @bills.push(Bill { reference, cents: charge.cents, due_on: charge.due_on })
    :payment(payment) => @receipts.push(Receipt { reference, cents: payment.cents })
    :bounce(bounce) => @bounce(bounce.payment)
  }
}

fn Account.bounce(edit self, payment: Str) {
  at = @receipts.find_where(receipt => receipt.reference == payment)
    else fail Refusal.unknown_payment
  if @receipts[at].has_bounced { fail Refusal.already_bounced }
  @receipts[at].has_bounced = true
}
