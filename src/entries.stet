// What staff can record on a rental's account.
import json { Json }
import time { Date }

// The name that the sender gives an entry, such as an invoice's or a check's number. A rental has
// one entry for each, which is how a repeat is recognized however late it comes.
pub type Reference = Text where 1 <= it.size <= 100, "must have 1 to 100 bytes"

pub const max_cents = 1_000_000_000
pub type Cents = Int where 1 <= it <= max_cents

pub type Entry = charge(Charge) | payment(Payment) | bounce(Bounce)
pub Entry is Json { tag = :member("type") }

// A charge is overdue from the day after `due_on`.
pub data Charge { cents: Cents, due_on: Date }
pub data Payment { cents: Cents }
pub data Bounce { payment: Reference }

// An entry as the journal keeps it.
pub data Posting { reference: Reference, entry: Entry, by: Text, at: Moment }
