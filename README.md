# pantry

This Stet package keeps each household to a limit on visits in thirty days, across a coalition of
food pantries, without revealing who the households are. A visit on day d is allowed when the
household's visits on days d−29 through d, counting this one, don't exceed the limit. The package
uses no files, network or clock.

A *record* is one name and address, and an opaque *token* stands for it. A *household* is one record,
or several that staff have merged. The limit counts the whole household's visits.

## An example
In your program's folder, run `stet add PATH/TO/THIS/FOLDER food/pantry`, which can take a minute the
first time. Put this in src/main.stet, and then run `stet run`.

```stet
import food/pantry { Coalition, PantryId }
import time { Date }

fn main() {
  // Make the key once, and keep it secret. A save can't be read without it.
  var key: [u8; 16] = [0; 16]
  for at, byte in Random.bytes(16) { key[at] = byte }
  var coalition = Coalition.new(key, 2)  // Two visits in any thirty days.

  // A volunteer gets a token, asks, and records the visit.
  monday = Date { year: 2027, month: 1, day: 4 }
  ann = coalition.token("Ann Lee", "12 Elm St")
  Console.print("Allowed on Monday: {coalition.is_allowed(ann, monday)}")
  Console.print("Pantry 1: {coalition.record(ann, PantryId(1), monday)}")

  // Another pantry spells her name differently, so staff merge the two records.
  tuesday = Date { year: 2027, month: 1, day: 5 }
  anne = coalition.token("Anne Lee", "12 Elm St")
  Console.print("Pantry 2: {coalition.record(anne, PantryId(2), tuesday)}")
  coalition.merge(ann, anne)

  // A save is encrypted bytes, which you store. After a restart, both visits still count.
  saved = coalition.save()
  coalition = Coalition.restore(key, 2, saved)
  friday = Date { year: 2027, month: 1, day: 8 }
  Console.print("Visits: {coalition.visits(ann).size}")
  Console.print("Allowed on Friday: {coalition.is_allowed(ann, friday)}")
  Console.print("Pantry 1: {coalition.record(ann, PantryId(1), friday)}")
}
```

It prints:

```text
Allowed on Monday: true
Pantry 1: recorded
Pantry 2: recorded
Visits: 2
Allowed on Friday: false
Pantry 1: over_limit
```

## The calls
| Call | What it does |
|-|-|
| `token(name, address)` | Returns a record's token. It fails if the name is blank, but the address may be. |
| `is_allowed(token, date)` | Says whether there's room for one more visit. |
| `record(token, pantry, date)` | Checks again, and answers `recorded`, `over_limit`, or `already_recorded` for the same pantry on the same day. |
| `merge(one, other)` | Makes two households one, with all their visits. Their tokens keep working. |
| `save()`, `Coalition.restore(key, limit, saved)` | Turns all visits and merges into bytes, and back. The limit may change. |
| `withdraw(token, pantry, date)` | Takes a visit from all of a household's records. It answers `withdrawn` or `no_such_visit`. |
| `correct(token, pantry, date, token, pantry, date)` | Withdraws the first visit and records the second, as one step. It answers `corrected`, or `already_recorded` if it only had to withdraw. After `over_limit` or `no_such_visit`, nothing has changed. |
| `separate(token)` | Makes a record a household by itself, with its own visits. It answers `separated` or `not_merged`. |
| `clear_old_visits(today, first_kept)` | Removes every visit before `first_kept`, and answers `cleared(count)`. It answers `too_recent` if that would reach into the thirty days that end today. |
| `forget(token)` | Forgets a household and its merges. It answers `forgotten`, or `has_visits` until you've cleared or withdrawn them all. |
| `visits(token)`, `own_visits(token)` | Returns the household's visits, or just those that were recorded with this record's token. |
| `record_count(token)`, `is_same_household(one, other)` | Says how many records a household has, or whether two are in the same one. |
| `accepts(token)` | Says whether a token was made under this key. The other calls panic on one that wasn't. |

NOTES.md has the exact rules.

## What to watch for
**All the pantries have to use one `Coalition`.** Each `restore` makes another, which gives the whole
limit again, and no call combines two saves. A token can't be printed, stored or sent, so a server
takes the details with each request. tests/sharing.tests shows how tasks share a coalition.

**Enter visits oldest first.** A late entry or correction is judged only by the thirty days that end
with it, so it can put later days over the limit with no warning. So can a merge or a lower limit,
and the household then waits until enough visits have passed. Any date is accepted, so a visit with
the wrong year doesn't count now, and one in the future outlasts clearings.

**A wrong merge can lose a real visit, with no warning.** A household has at most one visit to a
pantry on a day. So if both families come to one pantry on one day, the second isn't recorded. If both
had that visit before the merge, withdrawing or correcting it takes it from both. To mend that,
separate the records, compare each family's `visits` with the pantries' own lists, and `record` what's
missing. That's refused if the family was already at its limit that day.

**Clearing can't be undone,** and nothing is cleared unless you ask. The package trusts the date that
you give as today, so a wrong year there can wipe this month. A clearing also forgets the households
that then have no visits, except merged ones, which need `forget`. Don't separate a record before you
forget its household, or you'll need another record's details to forget the rest. A forgotten family
that comes back has a limit for each record, until staff merge them again.

**Keep only the latest save.** An older one restores with no warning. It lacks the newer visits, and
still holds whatever has since been withdrawn, cleared or forgotten.

**Saves from earlier versions open,** though an earlier version may not read this one's. They have two
limits:
- The earliest don't say whose visits a merged household's were, so each record owns them all. To
  undo such a merge, separate first, and then withdraw each side's extra visits.
- In one from before the spelling rules changed, a household with details such as "P.O. Box 4" or
  "‘Ofa" looks as if it had never come. Rule 12 of NOTES.md says which.

**Long histories are slower,** so clear them. In a test, a year of 100,000 records, with 2.4 million
visits and 10,000 merges, took about 3 seconds and 300 MB.

## Which spellings are one record
- Case doesn't matter, except that Turkish ı and İ aren't paired with I and i.
- Any run of spaces, periods and commas is one break, and a break at either end is ignored. That
  includes the Arabic comma and period (U+060C, U+06D4) and the Chinese ones (U+3001, U+3002).
- Lone letters in a row run together, so "P.O.", "P O" and "PO" are alike. They don't join across the
  name and the address.
- Seven apostrophes are alike: ' ’ ‘ ʻ (U+02BB), ʼ (U+02BC), ´ (U+00B4) and the backtick.
- Invisible formatting is ignored, and so is a control character that isn't a space.
- A wide, narrow, raised or circled character is the plain one, so "12²" is "122".
- A name that has only breaks and ignored characters is blank.

**Any other difference makes a second record,** with its own limit, until staff merge them. That goes
for accents, hyphens, apostrophes, abbreviations and look-alikes, such as the prime ′, the
non-breaking hyphen, Ș and Ş, or the Arabic and Persian forms of a letter. Each of these pairs is two
records:

| One | The other | Why |
|-|-|-|
| Mc Donald, or 王 小明 | McDonald, or 王小明 | A break beside a longer word counts. |
| Apt 4 B | Apt 4B | So does one beside a digit. |
| Apt B, P.O. Box 4 | Apt B, PO Box 4 | The whole row of lone letters joins, as "BPO". |
| (P.O. Box 4) | (PO Box 4) | A letter that touches a bracket or another sign isn't alone. |
| Γιώργος | ΓΙΩΡΓΟΣ | The capitals have no accent. |

**Two families that share a record can't be parted.** That happens to namesakes at one address or
with none, and to "A. L. Lee" and "Al Lee". Add something to the name, such as a year of birth.

## What isn't hidden
- Whoever has the key, or can call the `Coalition`, can test a guess at who a token stands for, and
  can look up anyone whose name and address they know.
- Anyone can see whether two saves are the same, and a save's size tells roughly how many households,
  merges and visits it has. If you save after each change, the sizes show what kind of change it was,
  roughly how large, and whether a visit was a first one or a merged household's.
- **Those sizes can also show which pantry was visited.** A visit usually adds 4 bytes for pantries 0
  to 23, 5 for 24 to 255, and 6 or more above that, so number them all within one of the first two
  ranges. A date outside 1971 to 2148 can show too, and about one record in 256 stands out because
  its hash takes a byte less.
- A record's hash and a key's fingerprint have 64 bits each. Among 100,000 records, the odds that any
  two share a hash are about 1 in 4 billion.
- No cryptographer has reviewed Stet's SipHash and SHA-256, or cipher.stet.

## What's proved
`stet prove` proves these rules for every input. The proofs rely on Stet's own libraries, assume that
memory doesn't run out, and say nothing about how hard a hash or a save is to break.

- **The limit.** A visit is allowed exactly as the top of this page says, and is recorded exactly when
  it's allowed and isn't there already. It goes to that token's record alone. However many visits a
  new coalition is offered in date order, no household goes over the limit in any thirty days.
- **Merges.** A merged household has the visits of both, with the same pantry on the same day counted
  once. A merge never allows a visit that either would have been refused. A separation leaves each
  side exactly its own records' visits, and the other records stay one household.
- **Mistakes.** A withdrawal removes just that visit. A correction that keeps the date and the
  household is never refused for the limit, and never raises a day's count. Any other is judged like
  an entry, with the wrong visit gone.
- **Clearing and forgetting.** A clearing removes and counts exactly the visits before the first day
  to keep, and never changes what's allowed on the day that you give as today, or later. A household
  is forgotten by `forget` exactly when it has no visits, and its hashes then leave what's saved.
- **Nothing else changes.** A refused call changes nobody's visits, and no call but a clearing
  changes a household that it wasn't given. A separation brings back no withdrawn or cleared visit.
- **Saves.** A save that this version made always restores under its key, with the same visits, owners
  and merges. It holds only those and the records' hashes, encrypted as cipher.stet states, and
  bytes that weren't encrypted that way are refused.
- **Tokens.** A token holds only two hashes under the coalition's key, and so no name or address.
- **Panics.** The package can't panic, unless it's given a negative limit or another key's token.
  Those are checked on every call.

The compiler also enforces that other code can't open, print, compare, encode or send a token or a
coalition, and that the package can't print, log or send anything.

## What's only tested
`stet test --scripts` tests the following, and compares the calls with a plain model.

- Which spellings are one record, and which names are blank, is only tested.
- So is opening an earlier version's save, though the step that converts the earliest ones is proved
  to keep their visits and merges.
- Tests check that a save doesn't show a record's hash or repeat its key stream, that its sizes are as
  given above, that tasks can share a coalition, and that the example runs as shown.
- Nothing proves that a new call wouldn't give a hash away. test/interface.sh fails if the package
  offers anything that isn't in test/interface.txt, so whoever edits that list has to judge it.
