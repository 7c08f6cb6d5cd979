// The layout of the facility.

// The name that the owner gives something on the site. It has one spelling, so that a keypad and a
// unit's route can't disagree about it.
pub type Label = Text
  where 1 <= it.size <= 40 and it.bytes.all(byte => is_label_byte(byte)),
    "must be 1 to 40 lower-case letters, digits or dashes"

fn is_label_byte(byte: u8) -> Bool { byte is 'a'..='z' | '0'..='9' | '-' }

pub type PointKind = gate | door | floor

// An access point is something that a code can open: a gate, a door or an elevator's floor.
pub data Point { kind: PointKind }

// The names of all the access points that a tenant may pass on the way to a unit.
pub type Route = List<Label> where 1 <= it.size <= 64, "must have 1 to 64 access points"

// Staff walk past the units in `walk_order`, from the lowest up.
pub data Unit { route: Route, walk_order: Int }
