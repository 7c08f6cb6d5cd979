// Short ways to write dates, entries and refusals in tests.
import time { Date }
import ./entries {
  Bounce, Cents, CentsOrZero, Charge, Dispute, Entry, Notice, Payment, Ruling, Withdrawal,
}
import ./policy { Step }
import ./rent { Refusal }

// A date in 2027.
pub fn date(month: Int, day_of_month: Int) -> Date {
  Date.of(2027, month, day_of_month) else panic("a test's date doesn't exist")
}

pub fn days_after(from: Date, days: Int) -> Date {
  from.plus_days(days) else panic("a test's date is out of range")
}

pub fn charge(cents: Cents, due: Date) -> Entry { :charge(Charge { cents, due_on: due }) }
pub fn payment(cents: Cents) -> Entry { :payment(Payment { cents }) }
pub fn bounce(reference: Str) -> Entry { :bounce(Bounce { payment: reference }) }

pub fn dispute(reference: Str, cents: Cents) -> Entry {
  :dispute(Dispute { charge: reference, cents })
}

pub fn ruling(reference: Str, waived: CentsOrZero) -> Entry {
  :ruling(Ruling { charge: reference, waived_cents: waived })
}

pub fn notice(step: Step, delivered: Date) -> Entry {
  :notice(Notice { step, delivered_on: delivered })
}

pub fn withdrawal(step: Step) -> Entry { :withdrawal(Withdrawal { step }) }

// Returns the code of the refusal, if a change to a rent gets one.
pub fn refusal_of(change: fn() fails Refusal) -> Text? {
  change() catch refusal { return "{refusal}" }
  none
}
