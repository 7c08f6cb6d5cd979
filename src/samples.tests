// Short ways to write dates and entries in the tests that need no server.
import time { Date }
import ./entries {
  Bounce, Cents, CentsOrZero, Charge, Dispute, Entry, Notice, Payment, Ruling, Withdrawal,
}
import ./policy { Step }

// Day 1 is 2027-03-01.
pub fn day(number: Int) -> Date {
  Date.of(2027, 3, 1)?.plus_days(number - 1) else panic("a test's day is out of range")
}

// The owner's cases begin on 1 January. March is as long, so it stands in, and April for February.
pub fn jan(date: Int) -> Int { date }
pub fn feb(date: Int) -> Int { 31 + date }

// A date in 2027, for the tests that need the real lengths of the months.
pub fn date(month: Int, day_of_month: Int) -> Date {
  Date.of(2027, month, day_of_month) else panic("a test's date doesn't exist")
}

pub fn charge(cents: Cents, due: Int) -> Entry { :charge(Charge { cents, due_on: day(due) }) }
pub fn payment(cents: Cents) -> Entry { :payment(Payment { cents }) }
pub fn bounce(reference: Str) -> Entry { :bounce(Bounce { payment: reference }) }

pub fn dispute(reference: Str, cents: Cents) -> Entry {
  :dispute(Dispute { charge: reference, cents })
}

pub fn ruling(reference: Str, waived: CentsOrZero) -> Entry {
  :ruling(Ruling { charge: reference, waived_cents: waived })
}

pub fn notice(step: Step, delivered: Int) -> Entry {
  :notice(Notice { step, delivered_on: day(delivered) })
}

pub fn withdrawal(step: Step) -> Entry { :withdrawal(Withdrawal { step }) }
