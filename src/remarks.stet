// What people write beside a record, and who made it.
import json { Json }

pub type Note = Text where it.size <= 1_000
pub type Reason = Note where not it.is_blank(), "can't be blank"

pub data Stamp is Json { by: Text, at: Moment }
