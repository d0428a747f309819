import time { Date }
import ./history { PantryId }

pub const north = PantryId(1)
pub const south = PantryId(2)

pub fn date(text: Str) -> Date { Date.read(text) else panic("a test's date is valid") }

pub const key: [u8; 16] = [0, 1, 2, 3, 4, 5, 6, 7, 8, 9, 10, 11, 12, 13, 14, 15]
pub const other_key: [u8; 16] = [7; 16]
