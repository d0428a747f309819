# Notes

## Open questions
1. **Should a visit that's entered late be refused if it overfills a later window?** SPEC.md wants
   at most the limit in *any* thirty days, but allows a visit on day d *exactly when* days d−29
   through d have room. These differ once visits are entered out of order: with a limit of 1 and a
   visit on March 10, a visit on March 5 is still allowed. We follow the exact rule. A late entry is
   food that was already handed out, and leaving it out would let the household have more later.
2. **Is a second visit to the same pantry on the same day a new visit?** SPEC.md says no for a
   merge, and is silent otherwise. We say no everywhere, so that a count doesn't depend on whether
   a merge happened, and a double click costs a household nothing. The volunteer is told that the
   visit is already recorded.
3. **May visits be stored outside the package, if they're encrypted?** SPEC.md says nothing of
   restarts, and lets no derived key leave. But a limit that's forgotten at each restart is no limit,
   so `save` returns the records encrypted under the coalition's key. Only someone with that key
   could read them, and they could derive the same keys anyway.

## Rules that must always hold
1. A visit on day d is allowed exactly when the household's visits on days d−29 through d, counting
   this one, don't exceed the limit. Visits to every pantry count, and so do both boundary days.
2. If visits are entered in date order, no household gets more than the limit in any thirty days.
   The exception is a household that had two records, whose merged history may be over it.
3. A refused or repeated entry costs a household nothing, and nor does another household's visit.
4. A merge loses no visit and invents none, and counts a same-day visit at the same pantry once.
5. Merged records stay one household, whichever of their details or tokens is used afterward.
6. No name, address or derived key leaves the package.

## Other rules
- Accents, hyphens and abbreviations count, so "Elm St" and "Elm Street" are two records until staff
  merge them. Curly and straight apostrophes are alike, and invisible characters are ignored.
- Namesakes at one address, or with none, share a record. Add something to the name, such as a year
  of birth, to tell them apart.
- A merge keeps every visit even beyond the limit, and the household waits until enough have passed.
- A repeated entry is answered `already_recorded`, even if the household is at the limit.
- Any date is accepted, past or future, and the caller decides what day it is.
- A limit of 0 allows no visits.
- Visits are never removed, however old, since a late entry may need them.
