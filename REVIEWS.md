# Reviews

## 2027-01-07, at f453805
**No bug found.** The gaps below are all named in README.md or NOTES.md, but could hurt a user.

### What I tried
All of it went through a separate program that imports the package.
- 200,000 random entries, merges, withdrawals, corrections, separations, clearings and restarts,
  against a model written for this review. They had limits of 0 to 4, ties, both boundary days, leap
  days, the years 0 and 9999, and the largest and smallest pantry numbers. Every answer matched.
- 300 saves from each of four earlier versions, restored and then changed in the same ways. A save
  that was cut at any byte, extended, doubled or had any one bit flipped was refused.
- Every character in Unicode 14 in its other case and encodings, and in saves from three earlier
  versions, every letter as an initial, and 300,000 mixes of apostrophes, breaks and ignored
  characters. No character but those in rule 14 has changed its meaning.
- Fifteen ways to copy a coalition, or to open, compare, print, encode or send a token. None gave
  anything away, and nor does the panic for another key's token. README.md's three examples run.
- Size. 200,000 households with 50,000 merges took 2 s. Merges slow down as they add up, so 200,000
  of them took 24 s in all. One household with 36,500 visits took 5 s.

### For the owner to decide
A is "Ann Lee" and B is "Anne Lee", both at "12 Elm St". Today is 2027-01-07.
1. **A merged household is never forgotten, though the ticket on clearing says that any household
   with no visits is.** Record A on 2025-03-01, merge A with B, and keep from 2026-01-07. The answer
   is `cleared(1)`, but the save has 99 bytes where a new coalition's has 42, and A still has 2
   records. So whoever can call the coalition can tell, for good, that this family was known to it.
   This is the open question in NOTES.md. The way out that it gives, to separate and clear again,
   needs the details of all the records but one, and no call lists them. With three records, where
   staff know only A's details, the other two stay in the save.
2. **A visit in an earlier save can go unfound, with no warning (rule 12).** With a limit of 1, the
   first version records "Ann Lee" at "P.O. Box 4" on 2027-01-06, refuses her today, and saves. This
   version restores that save, shows no visits for the same details, and records her today. So it
   does for "‘Ofa Lee", in a save from before rule 13.
3. **One slip in the year can wipe this month, if the caller works out the first day to keep from
   `today`.** With a limit of 1, record A on 2027-01-06. Giving 2028-01-07 as today, and keeping a
   year, answers `cleared(1)`, and A is then allowed today.
4. **Late entries get past the limit (rule 7).** With a limit of 1, entries for A on 01-08, 01-07
   and 01-06, in that order, are all recorded. SPEC.md's rule says so, but a pantry that types in its
   paper list newest first is never told that a household went over.
5. **A wrong merge can lose a real visit (rule 15).** Merge A with B by mistake, and have both come
   to pantry 1 today. B is answered `already_recorded`, and after a separation has no visits.
6. **Some everyday spellings get a limit each, until staff notice.** "Ayşe Yılmaz" and "AYŞE YILMAZ"
   are two records. So are "Apt B, P.O. Box 4" and "Apt B, PO Box 4", and "12 Elm St" and "12 Elm
   Street". The other way round, namesakes with no address share a record, and can't be parted.
7. **An older save restores without warning.** It brings back the visits that have since been
   withdrawn or cleared, and lacks those that have since been recorded.
