# Notes

## Open questions
None.

## Rules that must always hold
1. A visit on day d is allowed exactly when the household's visits on days d−29 through d, counting
   this one, don't exceed the limit, so a limit of 0 allows none. Visits to every pantry count, and
   so do both boundary days. A visit that's entered late is judged by those thirty days alone.
2. If visits are entered in date order, no household gets more than the limit in any thirty days.
   A correction to another date or household counts as an entry. The exception is a household that
   has or had two records, whose merged history may be over the limit.
3. The same pantry on the same day is one visit, with or without a merge. A merge loses no visit and
   invents none.
4. A refused or repeated entry changes nothing. Recording, withdrawing, correcting, separating and
   forgetting change no household but those named.
5. A visit belongs to the record whose token recorded it, before or after a merge, and to several if
   each had it when they were merged. After a separation, each side has exactly the visits that
   belong to its records, whatever the order of the merges. The other records stay one household,
   even if only the separated one had joined them.
6. Merged records stay one household, whichever of their details or tokens is used, until staff
   separate one or forget the household. Forgetting is refused, and changes nothing, if any of its
   records has a visit of any date. A clearing forgets each household that then has no visits,
   unless it's a merged one. Forgotten records are at once no longer merged, take no room in a save,
   and are each like one that has never come, even after a save and restore.
7. A visit is never removed, however old, unless staff withdraw, correct or clear it. It then leaves
   all of the household's records, and never comes back through a separation or a save and restore.
   It no longer counts, even against a late entry, and it may be recorded again.
8. A correction is a withdrawal and then an entry, as one step, so the right visit is judged with
   the wrong one gone. If the wrong one isn't there, or the right one is refused, nothing changes.
   But one that keeps the date and the household is never refused for the limit, even a limit of 0,
   and never raises the household's count of visits on any day.
9. A clearing is refused, and changes nothing, if the first day to keep is later than 29 days before
   the day that staff give as today. Otherwise it removes every visit before the first day to keep,
   and the rest stay with the records that had them. It answers how many it removed, and a visit
   that several records of one household share counts once.
10. No name, address or derived key leaves the package. Staff can see a record's own visits and how
    many records its household has, but never the other records' details or tokens. Visits may be
    stored outside the package, encrypted under the coalition's key. What a save's size shows
    doesn't count as a key leaving, but README.md has to say what that is.
11. Typing one apostrophe for another, or one break for another, or adding an ignored character,
    never changes which record it is. README.md lists them, and the lists are closed. Two or more
    letters in a row that each stand alone, parted only by breaks, are the same as those letters run
    together, and any other break counts. Details that differ in a letter or a digit, beyond case
    and how it's encoded (as 2 or ²), are two records.
12. Details that were one household in an earlier version are still one, and an earlier save still
    finds them. Only two things have changed since the first version, and they make the exceptions:
    - Lone letters in a row now join. A save from before that needn't find details that have them.
    - These characters have a new meaning: ‘ ʻ ʼ ´ and `, the Arabic and Chinese commas and periods,
      control characters that aren't breaks, and any character that stands for one of those. A save
      from before that needn't find details that have one. Details that matched only by the old
      meaning, as "O´Brien" did with an O, a space and an accent, needn't match now.
13. A save from before records had their own visits opens with the same households and visits. Each
    record of a merged household owns all that the household had in that save.

## Other rules
- A repeated entry is answered `already_recorded`, even if the household is at the limit.
- Correcting a visit to itself leaves it with the right token's record alone.
- A separation is never refused for the limit, and the record may be merged again.
- Merging two records that are already one household doesn't change whose visits are whose.
- Forgetting a household that has never come answers `forgotten`. A forgotten record's token still
  works.
- A record whose visits were all withdrawn stays in a save, until a clearing or `forget` removes it.
- A name of only a sign, such as "?", isn't blank.
- A letter may be of any script, and includes its accents and vowel signs. One that stands for two
  characters, as ß does for ss and ŀ for l·, is a longer word and doesn't join.
- A character that Unicode says stands for a listed apostrophe or break is one too. That covers the
  small and vertical commas and periods, the Greek varia and oxia (U+1FEF and U+1FFD), and ŉ, which
  is 'n. The Greek tonos (U+0384) only looks like ´, and isn't an apostrophe.
