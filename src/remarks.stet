// What people write beside a record, and who made it.
import json { Json }
import ./names

pub type Note = Text where it.size <= 1_000
pub type Reason = Note where not it.is_blank(), "can't be blank"

// What a request may give. A saved Reason can't be held to this, since earlier releases took some
// that are invisible.
pub type NewReason = Reason where names.shows_anything(it), "must have a visible character"

pub data Stamp is Json { by: Text, at: Moment }
