import time { Date }
import ./history { PantryId }

pub const north = PantryId(1)
pub const south = PantryId(2)

pub fn date(text: Str) -> Date { Date.read(text) else panic("a test's date is valid") }
