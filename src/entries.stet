// What staff can record on a rental's account.
import json { Json }
import time { Date }
import ./policy { Step }

// The name that the sender gives an entry, such as an invoice's or a check's number. A rental has
// one entry for each, which is how a repeat is recognized however late it comes.
pub type Reference = Text where 1 <= it.size <= 100, "must have 1 to 100 bytes"

// These references are kept for the charges that the service posts by itself.
pub fn is_reserved(reference: Str) -> Bool { reference.starts_with("auto/") }

// The journal says that those charges are by this name.
pub const biller = "billing"

pub const max_cents = 1_000_000_000
pub type Cents = Int where 1 <= it <= max_cents
pub type CentsOrZero = Int where 0 <= it <= max_cents

pub type Entry =
  | charge(Charge)
  | payment(Payment)
  | bounce(Bounce)
  | dispute(Dispute)
  | ruling(Ruling)
  | notice(Notice)
  | withdrawal(Withdrawal)

pub Entry is Json { tag = :member("type") }

// A charge is overdue from the day after `due_on`.
pub data Charge { cents: Cents, due_on: Date }
pub data Payment { cents: Cents }
pub data Bounce { payment: Reference }

// The tenant contests this much of a charge, which isn't overdue until a ruling ends the dispute.
pub data Dispute { charge: Reference, cents: Cents }

// What the ruling doesn't waive of the disputed amount is owed again.
pub data Ruling { charge: Reference, waived_cents: CentsOrZero }

// The notice of a step has reached the tenant.
pub data Notice { step: Step, delivered_on: Date }

// Staff take back a step's notice, and with it those of the later steps.
pub data Withdrawal { step: Step }

// An entry as the journal keeps it.
pub data Posting { reference: Reference, entry: Entry, by: Text, at: Moment }
