# pantry

A Stet package that keeps each household to a limit on visits in thirty days, across a coalition of
food pantries, without revealing who the households are. It uses no files, network or clock.

Add it to a program with `stet add PATH/TO/THIS/FOLDER food/pantry`, and then:

```stet
import food/pantry { Coalition, PantryId }
import time { Date }

fn main() {
  // Make the key once and keep it secret. Saved visits can't be read without it.
  var key: [u8; 16] = [0; 16]
  for at, byte in Random.bytes(16) { key[at] = byte }
  var coalition = Coalition.new(key, 2)  // Two visits in any thirty days.

  household = coalition.token("Ann Lee", "12 Elm St")
  today = Date { year: 2027, month: 1, day: 7 }
  match coalition.record(household, PantryId(1), today) {
    :recorded => Console.print("Welcome!")
    :already_recorded => Console.print("Already served here today.")
    :over_limit => Console.print("At the limit.")
  }
}
```

| Call | What it does |
|-|-|
| `token(name, address)` | Returns a household's token. A section below says which spellings are alike. It fails if the name is blank, but the address may be. |
| `is_allowed(token, date)` | Says whether there's room for one more visit, on days d−29 through d. |
| `record(token, pantry, date)` | Makes that check, and records the visit if it passes. The same pantry on the same day counts once. |
| `merge(one, other)` | Makes two records one household, until staff separate one or forget the household. Both tokens keep working. |
| `withdraw(token, pantry, date)` | Takes a visit from a household and all of its records, given any of its tokens. It answers `withdrawn` or `no_such_visit`. |
| `correct(token, pantry, date, token, pantry, date)` | Withdraws the first visit and records the second, as one step. The next section gives its answers. |
| `separate(token)` | Makes a record a household by itself, with its own visits. The others stay one household, with theirs. It answers `separated` or `not_merged`. |
| `clear_old_visits(today, first_kept)` | Removes every household's visits from before a day, for good. It answers `cleared(count)` or `too_recent`. |
| `forget(token)` | Forgets a household and its merges, given any of its tokens, unless it has a visit. It answers `forgotten` or `has_visits`. |
| `visits(token)` | Returns a household's visits, each a date and a pantry. |
| `own_visits(token)` | Returns the visits that belong to this token's record. |
| `record_count(token)` | Returns how many records the household has, counting this one and any with no visits. |
| `is_same_household(one, other)` | Says whether two tokens share a history. |
| `accepts(token)` | Says whether a token was made under this key. The other calls panic on one that wasn't. |
| `save()`, `Coalition.restore(key, limit, saved)` | Turns all visits and merges into encrypted bytes for you to store, and back. |

All the pantries have to use one `Coalition`. It can't be copied, but each `restore` makes another
that counts by itself. A token can't be printed, stored or sent through a port, so a server takes
the details with each request. tests/sharing.tests shows how tasks share a coalition, and
demo/main.stet shows a merge.

A visit that's entered late is judged only by the thirty days that end with it, so it can put a later
window over the limit. NOTES.md has the other rules.

## Putting a mistake right
A record is one name and address, in all the spellings that are alike. A household is one record, or
several that were merged. A visit belongs to the record whose token recorded it, and to several if
each had it when they were merged. The limit counts the whole household's visits.

Here staff undo a wrong merge, and then move a visit that was entered for the wrong neighbor:

```stet
ann = coalition.token("Ann Lee", "12 Elm St")
anne = coalition.token("Anne Lee", "12 Elm St")
monday = Date { year: 2027, month: 1, day: 4 }
tuesday = Date { year: 2027, month: 1, day: 5 }

coalition.merge(ann, anne)  // A mistake, since they're two families.
_ = coalition.record(ann, PantryId(1), monday)
_ = coalition.record(ann, PantryId(1), tuesday)  // Another, since it was Anne who came.

// Look first. This prints "2 records, 2 own visits".
Console.print("{coalition.record_count(ann)} records, {coalition.own_visits(ann).size} own visits")
_ = coalition.separate(ann)  // Ann has both visits, and Anne has none.

match coalition.correct(ann, PantryId(1), tuesday, anne, PantryId(1), tuesday) {
  :corrected => Console.print("Moved.")  // They now have one each.
  :already_recorded => Console.print("Anne had that visit, so Ann's is just withdrawn.")
  :over_limit => Console.print("Anne is at the limit. Nothing has changed.")
  :no_such_visit => Console.print("Ann has no such visit. Nothing has changed.")
}
```

A correction that keeps the date and the household is never refused for the limit, even if the
household is over it. So staff can always put a pantry right, or move a visit to another of the
household's records. In any other correction, the right visit is judged with the wrong one gone, by
the thirty days that end with it. A separation is never refused for the limit, and the record may be
merged again.

**Any wrong merge can lose a real visit, and nothing warns of it.** A household has at most one visit
to a pantry on a day, and the package can't tell two families from one that was entered twice.
- If both families come to one pantry on one day, the second is answered `already_recorded`, and
  lacks that visit after a separation.
- If both had that visit before the merge, withdrawing or correcting it for one takes it from the
  other too.

To mend that, separate the records first. Then compare each family's `visits` with the pantries' own
lists, since the package keeps no trace of what was lost, and `record` each missing visit with that
family's token and the day that it came. It's judged like any entry, so it's refused if the family
was already at its limit on that day.

**Earlier saves don't say whose visits a merged household's were.** They still open, with the same
households and visits, but each record of a merged household owns all that the household had in that
save. So after a separation both sides have those visits, and staff can withdraw the extra ones.
Separate first, since a withdrawal takes a visit from all of a household's records. An earlier
version of the package can't read this one's saves.

## Clearing out old visits
A visit is kept until staff withdraw, correct or clear it, and nothing is cleared unless they ask.
Here they keep the last year:

```stet
today = Date { year: 2027, month: 1, day: 7 }
first_kept = Date { year: 2026, month: 1, day: 7 }
match coalition.clear_old_visits(today, first_kept) {
  :cleared(count) => Console.print("Removed {count} visits from before {first_kept}.")
  :too_recent => Console.print("The last thirty days have to stay. Nothing has changed.")
}
```

- The answer is `too_recent` if the first day to keep is later than 29 days before today. The package
  has no clock, so take `today` from yours: a slip in both dates could still wipe this month.
- Otherwise every visit before that day is removed, from every household and at every pantry. The
  rest stay with the records that had them. A visit that several records of one household share
  counts once.
- **A cleared visit is like a withdrawn one.** It no longer counts, even against a late entry, and it
  may be recorded again. No separation brings it back, and nor does saving and restoring.
- A household that then has no visits is forgotten, even if it had none before. It takes no room in a
  save, and is just like one that has never come. Its token still works.
- **A merged household isn't forgotten.** It loses its old visits like any other, but its records stay
  merged, and take a little room in a save. Otherwise the family would come back to a limit for each
  record. To have it forgotten, call `forget`, as the next section shows.

Clearing can't be undone. An earlier save can be restored and cleared too. But a save that was made
before a clearing still holds the visits, so save again afterward, and delete the older copies.

## Forgetting a household
Staff need the details of only one of a household's records:

```stet
match coalition.forget(coalition.token("Ann Lee", "12 Elm St")) {
  :forgotten => Console.print("Forgotten, with all of its records.")
  :has_visits => Console.print("It still has visits. Nothing has changed.")
}
```

- The answer is `has_visits` if any of its records has a visit, of any date. Clear or withdraw those
  first. `visits` lists them.
- Otherwise the answer is `forgotten`, even if it has never come. At once its records are no longer
  merged, take no room in a save, and are each like one that has never come. Their tokens still work,
  so a family that comes back has a limit for each record, until staff merge them again.
- **Don't separate the record first.** The others would be another household, and forgetting that one
  takes the details of one of them.

A save that was made earlier still holds the household, so save again, and delete the older copies.

## Which spellings are one household
- Case doesn't matter, except that Turkish ı and İ aren't paired with I and i.
- Any run of spaces, periods and commas is one break, and a break at either end is ignored. So
  "12 Elm St., Apt. 4" is "12 Elm St Apt 4". The Arabic comma and period (U+060C and U+06D4) and
  the Chinese ones (U+3001 and U+3002) are breaks too.
- Two or more letters in a row that each stand alone between breaks are the same as those letters
  run together. So "P.O.", "P. O.", "P O" and "PO" are alike, and so are "J.R. Lee" and "JR Lee".
- Seven apostrophes are alike: the straight ', the curly ’ and ‘, ʻ (U+02BB), ʼ (U+02BC), ´ (U+00B4)
  and the backtick (U+0060). None is a letter, but an apostrophe counts, so "O'Brien" is neither
  "OBrien" nor "O Brien". An accent on a letter is still an accent.
- Invisible formatting, such as a zero-width space or a soft hyphen, is ignored. So is a control
  character, unless it's a space such as a tab or a line break.
- A wide, narrow, raised or circled character is the same as the plain one, so "12²" is "122".
- A name that has only breaks and ignored characters is blank.

**Those lists are closed.** Any other look-alike, such as the prime ′ for an apostrophe or the danda ।
for a period, still counts. It makes a second record, with its own limit, until staff merge them.

**Any other break counts,** because two households that wrongly share a record can't be parted. Each
of these pairs is two records, with a limit each, until staff merge them:

| One | The other | Why |
|-|-|-|
| Mc Donald | McDonald | Longer words don't join. |
| A. Lee | Alee | A lone letter doesn't join a longer word. |
| Apt 4 B | Apt 4B | Nor does it join a number. |
| 1,200 | 1200 | Digits never join. |
| Apt B, P.O. Box 4 | Apt B, PO Box 4 | The whole row of lone letters joins, so the first has "BPO". |
| (P.O. Box 4) | (PO Box 4) | A letter that touches a bracket, a hyphen or another sign isn't alone. |

Letters don't join across the name and the address.

## What's proved
These rules are about tokens. Which spellings get the same token, and which names count as blank, is
only tested. The proofs rely on Stet's own libraries, including its calendar, and assume that memory
doesn't run out. They say nothing about how hard a hash or a save is to break.

**The limit**
- A visit on day d is allowed exactly when the household's visits on days d−29 through d, counting
  this one, don't exceed the limit. It's recorded exactly when it's allowed and isn't there already.
- Recording adds that one visit to that one household, and it belongs to that token's record alone. A
  refused or repeated entry changes nobody's visits.
- A new coalition has no visits or merges. However many visits it's offered in date order, no
  household gets more than the limit in any thirty days.
- A household that's within the limit stays so when a visit is recorded, unless it already has a
  later one. Such a late entry or correction, a merge, or a restart with a lower limit can leave it
  over.
- With a limit of 1 or more, a household whose visits are all at least thirty days old is allowed.

**Merges**
- After a merge, every token of either household has the visits of both, with a same-day visit at the
  same pantry counted once. Each record keeps its own visits. Other households are left alone, and no
  call but `separate` or `forget` splits a merged one.
- A merge never allows a visit that either household would have been refused.
- A household has exactly the visits that belong to its records. `own_visits` gives a record's own,
  once each, and `record_count` counts exactly the household's records.

**Putting a mistake right**
- A visit is withdrawn exactly when the household has it. It leaves that household and all of its
  records, and nothing else changes. A separation doesn't bring it back.
- A correction answers `no_such_visit` exactly when the wrong visit isn't there. Otherwise it answers
  `already_recorded` exactly when the right visit is there with the wrong one gone.
- A correction that keeps the date and the household is never refused for the limit, and never raises
  the household's count of visits on any day. Any other is judged like an entry, with the wrong visit
  gone, so after `corrected`, the thirty days that end with the right visit are within the limit.
- After `no_such_visit` or `over_limit`, nothing has changed. After the other two answers, the wrong
  visit is withdrawn, and after `corrected`, the right one belongs to its token's record alone.
  Nothing else changes.
- A record is separated exactly when its household has another, and otherwise nothing changes. The
  other records stay one household, each side has exactly the visits that belong to its records, and
  none that the household had is lost. Other households are left alone. That doesn't bring back a
  visit that was lost during a wrong merge.

**Clearing**
- A clearing is refused exactly when the first day to keep is later than 29 days before the day that
  you give as today, and then nothing changes.
- Otherwise every household and record loses exactly its visits before the first day to keep, and the
  answer is how many the households lost. Merges stay as they were, and a separation doesn't bring a
  cleared visit back.
- A clearing forgets a record exactly when it's left with no visits and isn't merged with another.
- A clearing never changes whether a visit is allowed on the day that you give as today, or later.

**Forgetting**
- A household is forgotten exactly when it has no visits, and otherwise nothing changes. Either way,
  every household and record keeps its visits.
- Each of its records is then a household by itself, and its hash is gone from what's saved. No other
  record is forgotten, and no other household is joined or split.
- A forgotten merge doesn't come back, as long as you restore a save from after it was forgotten.

**Saves**
- A save that this version made always restores under its own key, with the limit that you give. The
  same tokens work, and each has the visits, own visits and merges that it had when you saved. So a
  withdrawn or cleared visit stays gone, as long as you restore a save from after that change.
- A save holds the records' hashes, visits and merges and nothing else, encrypted in the format that
  cipher.stet states. A record whose visits were all withdrawn is still in it, until it's
  forgotten. Bytes that weren't encrypted that way under the key are refused.
- For a save from before records had their own visits, one step is proved: converting it keeps its
  visits and merges, and gives each record all of its household's visits. That `restore` reads such a
  save and converts it is only tested.

**Tokens**
- A token holds two hashes and nothing else, so it keeps no name or address. One is the SipHash,
  under the coalition's key, of the whole name and address once their spelling is made standard. The
  other is the key's fingerprint.
- `token` fails only for a blank name, and a coalition accepts exactly the tokens that carry its
  key's fingerprint.
- The package can't panic, unless it's given a token made under another key, or a negative limit.

## What isn't
- **The compiler enforces** that other code can't open, print, compare, encode or send a token or a
  coalition, and that the package can't print, log or send anything. test/misuse.sh tries the first
  from a program that imports it.
- **Checked against a list:** nothing proves that a new call wouldn't give a derived key away. So
  test/interface.sh fails if the package offers anything that isn't in test/interface.txt, and whoever
  edits that list has to judge the change. The list also shows that `token`, the only call that's
  given a name or an address, can't change the coalition, and so can't keep them there.
- **Checked on every call:** that a token was made under this coalition's key.
- **Only tested:** the rules on spelling, that earlier saves still find their households, that a save
  doesn't show a derived key or repeat its key stream, the sizes that are given below, and that tasks
  can share a coalition. 100,000 households with 2.4 million visits and 10,000 merges took about 3
  seconds and 200 MB.
- **Not always found:** in a save from before the spelling rules changed, a household with details
  such as "P.O. Box 4" or "‘Ofa" looks as if it had never come. Rule 12 of NOTES.md says which.
- **Left to chance:** a token holds a 64-bit SipHash, so among 100,000 households, the odds that any
  two share one are about 1 in 4 billion. A key's fingerprint has 64 bits too.
- **Not hidden:** a save's size, since saves aren't padded, and whether two saves are the same. Nor
  can `restore` tell an older save from the latest one. A size tells roughly how many households,
  merges and visits there are. If you save after each change, the sizes also show:
  - Which visits were first visits or a merged household's, which changes were withdrawals, merges,
    separations, clearings or the forgetting of a household, and roughly how many visits and records
    those involved.
  - **Which pantry was visited,** as far as the size of its number tells, in an entry, a withdrawal
    or a correction. A visit usually adds 4 bytes for pantries 0 to 23, 5 for 24 to 255, and 6 or
    more from 256 up. So it's best to number all the pantries within one of the first two ranges.
  - **A little about a derived key.** About one in 256 is small enough to take a byte less, which
    sets that record apart from most others.
  - That a visit has an odd date, since one outside the years 1971 to 2148 can have another size.
- **Open to guesses:** whoever has the key, or can just call the `Coalition`, can test a guess at who a
  token stands for, and can look up the visits of anyone whose name and address they know.
- **Not reviewed:** no cryptographer has read Stet's SipHash and SHA-256, or cipher.stet.
