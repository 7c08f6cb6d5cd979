// The codes that people type at a keypad.
import clock
import codec
import sha256

// A revoked code is kept, so that its digits are never given to someone else.
pub data Code { pin_hash: Text, is_revoked: Bool = false }

// The service chooses the digits, since a tenant who chose them would learn which are taken.
pub fn random_pin() -> Text { clock.random_id(100_000_000).zero_pad(8) }

// This keeps the digits out of plain sight. Whoever has the data folder can still try them all.
pub fn hash_pin(pin: Str) -> Text { codec.hex(sha256.sha256(pin)) }
