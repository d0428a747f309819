// A save only holds hashes, so a change to how details are spelled could silently lose its visits.

import codec
import pantry { Coalition, PantryId, Visit }
import /helpers { date, key }

// The first version of the package wrote this, so don't make it again with a later one. Each of the
// households below visited its own pantry on 2027-01-07, and the first was merged with Annie Lee.
const saved_hex =
  "e1722789478b2f896238ac1cddef5df632a584fc5bd3faf8267064873c2877ec9614bac1345c54c9a3766058"
    + "2afdd4dc2b5ce2e41f92cd3a4310ce5342bbf4704b17d5e0e0313a82b5af7dc17a15011b4a0c2059cdefaf6d"
    + "f775de513747dee8afcefadd8551bb8eca77cad3822f402644526171ae1b290ab6b2b91822c10a35ed73e4ac"
    + "239b43b25bd6ad02c734fa0074a83b8eb1f93811869b83f0c085a08d09a348cfb1245de7baa041d55f7c7137"
    + "0f1fa1e823c335e77d25ca083f"

test "an earlier save still finds its households" {
  saved = codec.from_hex(saved_hex) else panic("the save is in hex")
  coalition = Coalition.restore(key, 1, saved)
  (name, address, place) = each(
    ("Ann Lee", "12 Elm St., Apt. 4", 0),
    ("Annie Lee", "12 Elm St", 0),
    ("JR Lee", "PO Box 4", 1),
    ("José A. O’Brien", "1,200 Elm St Apt 4 B", 2),
    ("Ann B", "C Street", 3),
    ("J.-P. Roy", "c/o A Diaz", 4),
    ("王 小明", "", 5),
  )

  household = coalition.token(name, address)
  expect coalition.visits(household)
    == [Visit { date: date("2027-01-07"), pantry: PantryId(place) }]
  expect not coalition.is_allowed(household, date("2027-01-08"))
}
