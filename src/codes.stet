// The codes that people type at a keypad.
import clock
import codec
import sha256
import time { Date }
import ./tenancy { Name }

pub type LentRentals = List<Text> where 1 <= it.size <= 100, "must have 1 to 100 rentals"

// What a tenant has lent to a helper. It names rentals and not units, so it ends with them.
pub data Loan { helper: Name, rentals: LentRentals, last_day: Date? }

pub fn Loan.has_expired(self, today: Date) -> Bool { @last_day is some(last) and today > last }

// A code with no loan is the tenant's own. A revoked code is kept, so that its digits are never
// given to someone else.
pub data Code { pin_hash: Text, loan: Loan?, is_revoked: Bool = false }

// The service chooses the digits, since a tenant who chose them would learn which are taken.
pub fn random_pin() -> Text { clock.random_id(100_000_000).zero_pad(8) }

// This keeps the digits out of plain sight. Whoever has the data folder can still try them all.
pub fn hash_pin(pin: Str) -> Text { codec.hex(sha256.sha256(pin)) }
