# Reviews

## 2027-01-07, at f453805
**No bug found.** The gaps below are all named in README.md or NOTES.md, but could hurt a user.

### What I tried
All of it went through a separate program that imports the package.
- 200,000 random entries, merges, withdrawals, corrections, separations, clearings and restarts,
  against a model written for this review. They had limits of 0 to 4, ties, both boundary days, leap
  days, the years 0 and 9999, and the largest and smallest pantry numbers. Every answer matched.
- 300 saves from each of four earlier versions, restored and then changed in the same ways. A save
  that was cut at any byte, extended, doubled or had any one bit flipped was refused.
- Every character in Unicode 14 in its other case and encodings, and in saves from three earlier
  versions, every letter as an initial, and 300,000 mixes of apostrophes, breaks and ignored
  characters. No character but those in rule 14 has changed its meaning.
- Fifteen ways to copy a coalition, or to open, compare, print, encode or send a token. None gave
  anything away, and nor does the panic for another key's token. README.md's three examples run.
- Size. 200,000 households with 50,000 merges took 2 s. Merges slow down as they add up, so 200,000
  of them took 24 s in all. One household with 36,500 visits took 5 s.

### For the owner to decide
A is "Ann Lee" and B is "Anne Lee", both at "12 Elm St". Today is 2027-01-07.
1. **A merged household is never forgotten, though the ticket on clearing says that any household
   with no visits is.** Record A on 2025-03-01, merge A with B, and keep from 2026-01-07. The answer
   is `cleared(1)`, but the save has 99 bytes where a new coalition's has 42, and A still has 2
   records. So whoever can call the coalition can tell, for good, that this family was known to it.
   This is the open question in NOTES.md. The way out that it gives, to separate and clear again,
   needs the details of all the records but one, and no call lists them. With three records, where
   staff know only A's details, the other two stay in the save.
2. **A visit in an earlier save can go unfound, with no warning (rule 12).** With a limit of 1, the
   first version records "Ann Lee" at "P.O. Box 4" on 2027-01-06, refuses her today, and saves. This
   version restores that save, shows no visits for the same details, and records her today. So it
   does for "‘Ofa Lee", in a save from before rule 13.
3. **One slip in the year can wipe this month, if the caller works out the first day to keep from
   `today`.** With a limit of 1, record A on 2027-01-06. Giving 2028-01-07 as today, and keeping a
   year, answers `cleared(1)`, and A is then allowed today.
4. **Late entries get past the limit (rule 7).** With a limit of 1, entries for A on 01-08, 01-07
   and 01-06, in that order, are all recorded. SPEC.md's rule says so, but a pantry that types in its
   paper list newest first is never told that a household went over.
5. **A wrong merge can lose a real visit (rule 15).** Merge A with B by mistake, and have both come
   to pantry 1 today. B is answered `already_recorded`, and after a separation has no visits.
6. **Some everyday spellings get a limit each, until staff notice.** "Ayşe Yılmaz" and "AYŞE YILMAZ"
   are two records. So are "Apt B, P.O. Box 4" and "Apt B, PO Box 4", and "12 Elm St" and "12 Elm
   Street". The other way round, namesakes with no address share a record, and can't be parted.
7. **An older save restores without warning.** It brings back the visits that have since been
   withdrawn or cleared, and lacks those that have since been recorded.

## 2027-01-07, at c4a93a3
**No bug found.** This review looked where the one above didn't. The code is the same, so gaps 1 to 7
still stand.

### What I tried
All of it went through separate programs that import the package.
- A server on four cores with one coalition. 16 callers at once made 4,000 entries for 500
  households, among 50 restores, 50 clearings and 50 blank names. Each household got exactly its
  limit, and each repeat was answered `already_recorded`.
- Other targets. 60,000 random calls gave the same answers and the same saves, byte for byte, in
  native code, JavaScript and Wasm, with pantry numbers above 2^53. Native saves opened in the others.
- Shipping. `stet release` passes for the package, and for README.md's first example as a program of
  its own, where `stet prove deps` proves the package's claims again.
- Going back a version. The two from before rule 15 that I tried refuse all of 41 new saves, even an
  empty one. The one from just before clearing reads them, and writes them back unchanged.
- Every character in Unicode 17, in other cases and encodings, beside initials and accents. The only
  splits were the documented ı and ´, and a Greek iota subscript with a stray accent, which no name
  has. Names of up to 800,000 accents out of order took under 0.2 s.
- Tokens and coalitions in failed tests, generated tests, `stet eval`, constants, sets and `Frozen`
  values. None gave anything away, or made a copy of a coalition.
- Many households with long histories, never cleared. 20,000 that came weekly for ten years took 28 s
  to enter and 2.4 s to restore. 5,000 that came daily for five years took 103 s and 7 s, and I
  stopped 20,000 of those after 150 s. An entry averaged 11 µs, so only a bulk import would notice.

### For the owner to decide
A, B and today are as above, and the limit is 1 unless it's given.

8. **A save's size can show which pantry was visited, and README.md doesn't say so,** though NOTES.md
   has it say what sizes show. With a limit of 99, save after each of A's visits. After the first, one
   to pantry 2 adds 4 bytes, one to pantry 31 adds 5, one to pantry 300 adds 6 and one to pantry 90210
   adds 7. The size also tells a little about a derived key: of 20,000 saves that differed only in
   whose one visit they held, 85 were a byte shorter than the rest.
9. **Putting one visit right can take away another family's (rules 17 and 18).** A and B each come to
   pantry 1 today, and are then merged by mistake. Staff correct A's visit to pantry 2, and later
   separate B. B now has no visits, and is allowed again today. README.md says to separate first, but
   staff may not yet know that the merge was wrong.
10. **A slip in a visit's year is accepted without warning.** Record A on 2027-01-05. She's refused
    today, but an entry for 2026-01-07, an easy slip in January, is `recorded`. So is one for
    2072-01-07, which outlasts a clearing in 2037 and keeps her record in the save.
11. **In a household that a merge left over the limit, a wrong pantry can't be put right.** Record A
    on 2027-01-05 and B today at pantry 1, and merge them. Correcting B's visit to pantry 2 answers
    `over_limit`, though it adds no visit. NOTES.md suggests withdrawing it, but entering it again is
    then refused too, so a real visit is lost. Its other way out, to separate first, avoids that.
12. **Two programs that restore one save each give the whole limit.** Both record A today, at
    pantries 1 and 2. Each one's save has only its own visit, and no call combines two saves.
13. **More everyday spellings get a limit each, as in gap 6.** Each of these pairs is two records:
    "王小明" and "王 小明"; "김민수" and "김 민수"; "Γιώργος" and "ΓΙΩΡΓΟΣ"; "Ștefan" and "Ştefan"; "علي"
    and "علی", from Arabic and Persian keyboards; and "Smith-Lee" with a plain hyphen and with the
    non-breaking one (U+2011), which looks the same.
