# Notes

## Open questions
None.

## Rules that must always hold
1. A visit on day d is allowed exactly when the household's visits on days d−29 through d, counting
   this one, don't exceed the limit. Visits to every pantry count, and so do both boundary days.
2. If visits are entered in date order, no household gets more than the limit in any thirty days.
   The exception is a household that has or had two records, whose merged history may be over it.
3. A refused or repeated entry costs a household nothing, and nor does another household's visit.
4. A merge loses no visit and invents none, and counts a same-day visit at the same pantry once.
5. Merged records stay one household, whichever of their details or tokens is used afterward, until
   staff separate one or forget the household. After a separation, the others stay one household,
   even if only that one had joined them.
6. No name, address or derived key leaves the package. Visits may be stored outside it, encrypted
   under the coalition's key.
7. A visit that's entered late is judged only by the thirty days that end with it.
8. The same pantry on the same day is one visit, with or without a merge.
9. In a name or an address, two or more letters in a row that each stand alone, parted only by
   breaks, are the same as those letters run together. Any other break counts.
10. Details that were one household in an earlier version are still one, unless they matched only by
    the old meaning of a character in rule 14, as "O´Brien" did with an O, a space and an accent.
11. Details that differ in a letter or a digit, beyond case and how a keyboard encodes it, stay two
    households unless staff merge them.
12. An earlier save still finds every household, with two exceptions. One from before rule 9 needn't
    find details that have lone letters in a row, and one from before rule 13 needn't find details
    that have a character in rule 14.
13. Typing one apostrophe for another, or one break for another, or adding an ignored character,
    never changes which household it is. README.md lists them, and the lists are closed.
14. Only these characters have changed their meaning since the first version: ‘ ʻ ʼ ´ and `, the
    Arabic and Chinese commas and periods, control characters that aren't breaks, and any character
    that stands for one of those.
15. A visit belongs to the record whose token recorded it, before or after a merge, and to several
    if each had it when they were merged. A refused or repeated entry gives it to nobody.
16. After a separation, each side has exactly the visits that belong to its records. None is lost or
    invented, whatever the order of the merges.
17. A visit is never removed, however old, unless staff withdraw, correct or clear it. It then leaves
    all of the household's records, and never comes back through a separation or a save and restore.
    It no longer counts, even against a late entry, and it may be recorded again.
18. A correction is a withdrawal and then an entry, as one step, so the right visit is judged with
    the wrong one gone. If the wrong one isn't there, or the right one is refused, nothing changes.
    But one that keeps the date and the household is never refused for the limit, even a limit of 0,
    and never raises the household's count of visits on any day.
19. Withdrawing, correcting, separating and forgetting change no household but those named.
20. Staff can see a record's own visits and how many records its household has, but never the other
    records' details or tokens.
21. A save from before rule 15 opens with the same households and visits. Each record of a merged
    household owns all that the household had in that save.
22. A clearing is refused, and changes nothing, if the first day to keep is later than 29 days before
    the day that staff give as today.
23. Otherwise it removes every visit that's dated before the first day to keep, and no other. The
    rest stay with the records that had them. It answers how many it removed, and a visit that
    several records of one household share counts once.
24. After a clearing, a household of one record that has no visits takes no room in a save, and is
    like one that has never come. A merged household stays merged, by rule 5.
25. Forgetting a household is refused, and changes nothing, if any of its records has a visit of any
    date. So it never removes a visit.
26. Otherwise its records are at once no longer merged, take no room in a save, and are each like one
    that has never come. A forgotten merge never comes back through a save and restore.

## Other rules
- A letter that touches a bracket, a hyphen or another sign doesn't stand alone, or else the o of
  "c/o J.R. Lee" would join what follows. Staff can mend a wrong split, but not a wrong join.
- A raised or circled digit is the plain digit, so namesakes at "12² Elm" and "122 Elm" share a
  record. That's a matter of encoding under rule 11.
- A name of only a sign, such as "?", isn't blank.
- Saves aren't padded. What their sizes show doesn't count as a key leaving under rule 6, and
  README.md has to say what that is.
- A letter may be of any script, and includes its accents and vowel signs. One that stands for two
  characters, as ß does for ss and ŀ for l·, is a longer word and doesn't join.
- Initials that spell a word are that word, so "A. L. Lee" and "Al Lee" at one address share a record.
- Accents, hyphens and abbreviations count, so "Elm St" and "Elm Street" are two records until staff
  merge them.
- A character that Unicode says stands for a listed apostrophe or break is one too. That covers the
  small and vertical commas and periods, the Greek varia and oxia (U+1FEF and U+1FFD), and ŉ, which
  is 'n. The Greek tonos (U+0384) only looks like ´, and isn't an apostrophe.
- Namesakes at one address, or with none, share a record. Add something to the name, such as a year
  of birth, to tell them apart.
- A merge keeps every visit even beyond the limit, and the household waits until enough have passed.
- So does a restart with a lower limit. The visits that the earlier limit allowed still count.
- A repeated entry is answered `already_recorded`, even if the household is at the limit.
- Any date is accepted, past or future, and the caller decides what day it is.
- A limit of 0 allows no new visits.
- A correction to another date or household is an entry under rules 2 and 7, so one that's dated
  before another visit is late.
- Correcting a visit to itself leaves it with the right token's record alone.
- Merging two records that are already one household doesn't change whose visits are whose.
- A clearing takes today's date on trust, so one that's too late lets it remove this month's visits.
