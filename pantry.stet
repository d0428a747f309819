// Keeps each household to a limit on visits in thirty days, across a coalition of food pantries,
// without revealing who the households are.

pub module

must be proved

// This rules out calls of `panic` too, since a message could carry a name out of the package.
must not panic

import bytes
import time { Date }
import ./cipher
import ./details
import ./history { count_in_window, is_in_window, window_starts_before }
import ./households { Households }
import ./token as tokens { RecordId, Issuer, record_id, is_made_under, stands_for }

// Stands for a record, and through it for a household, which is one record or several that were
// merged. It can be copied and passed around, but not opened, printed or compared.
pub type Token = tokens.Token

pub type BlankName = tokens.BlankName
pub type PantryId = history.PantryId
pub type Visit = history.Visit

// The most visits that a household may make in thirty days.
pub type Limit = Int where it >= 0

// Only `recorded` adds a visit. `already_recorded` means that the household has been to this pantry
// on this day.
pub type Outcome = recorded | already_recorded | over_limit

pub type Withdrawal = withdrawn | no_such_visit
pub type Separation = separated | not_merged
pub type Forgetting = forgotten | has_visits

// `already_recorded` means that the wrong visit was withdrawn, and the right one was there already.
// After `no_such_visit` or `over_limit`, nothing has changed.
pub type Correction = corrected | already_recorded | no_such_visit | over_limit

// `cleared` holds how many visits were removed, in a type that no total can overflow. After
// `too_recent`, nothing has changed.
pub type Clearing = cleared(i128) | too_recent

pub type RestoreError = wrong_key_or_damaged | unknown_format

RestoreError is Shown {
  fn text(self) -> Text {
    match self {
      :wrong_key_or_damaged => "the saved visits are damaged, or were saved under another key"
      :unknown_format => "the visits were saved in a format that this version can't read"
    }
  }
}

// The seal keeps the secret key and the records' derived keys out of debugging output.
sealed Private

// The visits to all of a coalition's pantries. Its methods require tokens that were made under its
// key, since any other would look like a household that has never visited.
pub type Coalition {
  pub readonly limit: Limit,
  key: Private<[u8; 16]>,
  issuer: Issuer,
  households: Private<Households>,
}
  // Tokens and saves use the same key.
  claim @issuer.has_key(opened(@key))
  claim every method { has_same_limit_and_issuer(self, old self) }

// The key has to be random and secret, since whoever has it can test guesses at who a household is.
pub fn Coalition.new(key: [u8; 16], limit: Limit) -> Coalition {
  claim result.limit == limit and result.has_key(key)
  claim every token: Token {
    if result.accepts(token) { result.visits(token).is_empty() }
  }

  // No records have been merged yet.
  claim every one: Token, other: Token {
    if result.accepts(one) and result.accepts(other) {
      result.is_same_household(one, other) == is_same_record(one, other)
    }
  }

  Coalition.of(key, limit, Households.new())
}

fn Coalition.of(key: [u8; 16], limit: Limit, take known: Households) -> Coalition {
  Coalition { limit, key: Private(key), issuer: Issuer.new(key), households: Private(known) }
}

// Returns a record's token. Case doesn't matter, and any run of spaces, periods and commas is
// one break. A break counts unless it's between two lone letters, so "P.O." is "PO", but "Mc
// Donald" isn't "McDonald". The address may be blank. The details aren't kept.
pub fn Coalition.token(self, name: Str, address: Str) -> Token fails BlankName {
  claim if succeeds { @accepts(result) }
  claim match details.standard_form(name, address) {
    some(standard) => succeeds and stands_for(result, opened(@key), standard)
    none => fails
  }

  @issuer.issue(name, address)
}

// Whether a token was made under this coalition's key.
pub fn Coalition.accepts(self, token: Token) -> Bool {
  claim result == is_made_under(token, opened(@key))

  @issuer.accepts(token)
}

// Whether two tokens come from the same details, or from records that have been merged.
pub fn Coalition.is_same_household(self, one: Token, other: Token) -> Bool {
  require @accepts(one) and @accepts(other)
  claim if result { @visits(one) == @visits(other) }
  claim if is_same_record(one, other) { result }

  all = reveal @households
  all.filing_id(record_id(one)) == all.filing_id(record_id(other))
}

// Returns all of a household's recorded visits, in no particular order.
pub fn Coalition.visits(self, token: Token) -> [Visit] {
  require @accepts(token)
  claim history.has_no_repeats(result)

  (reveal @households).visits(record_id(token))
}

// Returns the visits that belong to this token's record, in no particular order. A visit belongs to
// the record whose token recorded it, and to several if each had it when they were merged.
pub fn Coalition.own_visits(self, token: Token) -> List<Visit> {
  require @accepts(token)
  claim history.has_no_repeats(result)
  claim every visit: Visit { result.has(visit) == @owns(token, visit) }

  @visits(token).filter(visit => (reveal @households).owns(record_id(token), visit))
}

// Returns how many records a household has, counting this token's and any with no visits.
pub fn Coalition.record_count(self, token: Token) -> Size {
  require @accepts(token)

  // These are distinct, and are the ids of all the household's records and no others.
  claim result == opened(@households).record_ids(record_id(token)).size

  (reveal @households).record_count(record_id(token))
}

// Whether one more visit would keep the household within the limit, in the thirty days that end
// with `date`.
pub fn Coalition.is_allowed(self, token: Token, date: Date) -> Bool {
  require @accepts(token)
  claim result == (@visits(token).count(visit => is_in_window(visit.date, date)) + 1 <= @limit)

  @has_room(@visits(token), date)
}

// Records a visit if it's allowed. It makes the check itself, because another pantry may have
// recorded a visit since the caller asked `is_allowed`.
pub fn Coalition.record(edit self, token: Token, pantry: PantryId, date: Date) -> Outcome {
  require @accepts(token)

  spec entry = Visit { date, pantry }
  spec before = (old self).visits(token)

  claim (result == :already_recorded) == before.has(entry)
  claim (result == :recorded) == (not before.has(entry) and (old self).is_allowed(token, date))

  // The visit is added to this household, and to no other.
  claim every other: Token {
    if @accepts(other) {
      @visits(other)
        == if result == :recorded and @is_same_household(other, token) {
          before + [entry]
        } else {
          (old self).visits(other)
        }
    }
  }

  // Only a recorded visit gets an owner, which is this token's record.
  claim every other: Token, visit: Visit {
    @owns(other, visit)
      == ((old self).owns(other, visit)
        or (result == :recorded and is_same_record(other, token) and visit == entry))
  }

  claim has_same_merges(self, old self)

  visit = Visit { date, pantry }
  if @visits(token).has(visit) { return :already_recorded }
  if not @is_allowed(token, date) { return :over_limit }
  (reveal @households).add(record_id(token), visit)
  :recorded
}

// Takes back a mistaken visit. Any of the household's tokens will do, and the visit leaves all of
// its records. It may be recorded again.
pub fn Coalition.withdraw(edit self, token: Token, pantry: PantryId, date: Date) -> Withdrawal {
  require @accepts(token)

  spec mistake = Visit { date, pantry }

  claim (result == :withdrawn) == (old self).visits(token).has(mistake)
  claim if result == :no_such_visit { identical(self, old self) }

  // The visit leaves this household and all of its records, and nothing else changes.
  claim every other: Token {
    if @accepts(other) {
      @visits(other) == (old self).visits_without(other, token, mistake)
    }
  }

  claim every other: Token, visit: Visit {
    if @accepts(other) {
      @owns(other, visit) == (old self).owns_without(other, visit, token, mistake)
    }
  }

  claim has_same_merges(self, old self)

  visit = Visit { date, pantry }
  if not @visits(token).has(visit) { return :no_such_visit }
  (reveal @households).remove(record_id(token), visit)
  :withdrawn
}

// Withdraws the wrong visit and records the right one, as one step. The right visit is judged with
// the wrong one gone, and if it's refused, the wrong one stays. The limit never refuses a
// correction that keeps the date and the household, since that adds no visit to any day.
pub fn Coalition.correct(
  edit self,
  wrong_token: Token,
  wrong_pantry: PantryId,
  wrong_date: Date,
  right_token: Token,
  right_pantry: PantryId,
  right_date: Date,
) -> Correction {
  require @accepts(wrong_token) and @accepts(right_token)

  spec mistake = Visit { date: wrong_date, pantry: wrong_pantry }
  spec entry = Visit { date: right_date, pantry: right_pantry }
  spec judged = (old self).visits_without(right_token, wrong_token, mistake)
  spec is_withdrawn = result is :corrected | :already_recorded

  claim result
    == if not (old self).visits(wrong_token).has(mistake) {
      :no_such_visit
    } else if judged.has(entry) {
      :already_recorded
    } else if wrong_date == right_date and (old self).is_same_household(wrong_token, right_token) {
      :corrected
    } else if judged.count(visit => is_in_window(visit.date, right_date)) + 1 <= @limit {
      :corrected
    } else {
      :over_limit
    }

  claim if not is_withdrawn { identical(self, old self) }

  // Otherwise the wrong visit is withdrawn, a corrected one goes to the right record, and nothing
  // else changes.
  claim every other: Token {
    if is_withdrawn and @accepts(other) {
      @visits(other)
        == if result == :corrected and @is_same_household(other, right_token) {
          judged + [entry]
        } else {
          (old self).visits_without(other, wrong_token, mistake)
        }
    }
  }

  claim every other: Token, visit: Visit {
    if is_withdrawn and @accepts(other) {
      @owns(other, visit)
        == ((old self).owns_without(other, visit, wrong_token, mistake)
          or (result == :corrected and is_same_record(other, right_token) and visit == entry))
    }
  }

  claim has_same_merges(self, old self)

  wrong = Visit { date: wrong_date, pantry: wrong_pantry }
  right = Visit { date: right_date, pantry: right_pantry }

  // This is decided first, since recording the wrong visit again wouldn't bring back its owners.
  answer = @judge_correction(wrong_token, wrong, right_token, right)
  if answer is :no_such_visit | :over_limit { return answer }

  (reveal @households).remove(record_id(wrong_token), wrong)
  if answer == :corrected { (reveal @households).add(record_id(right_token), right) }
  answer
}

// Makes two records one household, whose history is the union of theirs. The tokens and details of
// both keep working. The union may be over the limit. Each record keeps its own visits, in case
// staff separate it.
pub fn Coalition.merge(edit self, one: Token, other: Token) {
  require @accepts(one) and @accepts(other)

  // Every token of either record gets the union, in which `visits` claims that nothing is repeated.
  // Other households are left alone.
  claim every token: Token {
    if @accepts(token) {
      if (old self).is_either(token, one, other) {
        is_union(@visits(token), (old self).visits(one), (old self).visits(other))
      } else {
        @visits(token) == (old self).visits(token)
      }
    }
  }

  // These two households become one, and no others are joined or split.
  claim every a: Token, b: Token {
    if @accepts(a) and @accepts(b) {
      @is_same_household(a, b)
        == ((old self).is_same_household(a, b)
          or ((old self).is_either(a, one, other) and (old self).is_either(b, one, other)))
    }
  }

  claim every token: Token, visit: Visit { @owns(token, visit) == (old self).owns(token, visit) }

  (reveal @households).merge(record_id(one), record_id(other))
}

// Makes a record a household by itself, with its own visits. The other records stay one household,
// with theirs. Either side may be over the limit, and the record may be merged again.
pub fn Coalition.separate(edit self, token: Token) -> Separation {
  require @accepts(token)
  claim (result == :separated) == ((old self).record_count(token) > 1)
  claim if result == :not_merged { identical(self, old self) }

  // This record is parted from the rest, and no others are joined or split.
  claim every a: Token, b: Token {
    if @accepts(a) and @accepts(b) {
      @is_same_household(a, b)
        == ((old self).is_same_household(a, b)
          and is_same_record(a, token) == is_same_record(b, token))
    }
  }

  // Every record keeps its own visits, which by `visits_are_owned` settles what each side has.
  claim every other: Token, visit: Visit { @owns(other, visit) == (old self).owns(other, visit) }
  claim every other: Token {
    if @accepts(other) and not (old self).is_same_household(other, token) {
      @visits(other) == (old self).visits(other)
    }
  }

  if (reveal @households).separate(record_id(token)) { :separated } else { :not_merged }
}

// Removes every household's visits from before `first_kept`, for good. It refuses if that day is
// later than 29 days before today. A visit that several records of one household share counts once.
// A household that then has no visits is forgotten, unless it's a merged one, which takes `forget`.
pub fn Coalition.clear_old_visits(edit self, today: Date, first_kept: Date) -> Clearing {
  claim (result == :too_recent) == (time.days_between(first_kept, today) < 29)
  claim if result == :too_recent { identical(self, old self) }
  claim if result is :cleared(removed) {
    removed == opened(old @households).count_before(first_kept)
  }

  // Every household and record loses exactly its visits before that day.
  claim every token: Token {
    if result is :cleared(_) and @accepts(token) {
      @visits(token) == (old self).visits(token).filter(visit => visit.date >= first_kept)
    }
  }

  claim every token: Token, visit: Visit {
    if result is :cleared(_) {
      @owns(token, visit) == (visit.date >= first_kept and (old self).owns(token, visit))
    }
  }

  // A record is remembered only for its household's visits, or for a merge.
  claim every token: Token {
    if result is :cleared(_) and @accepts(token) {
      opened(@households).mentions(record_id(token))
        == (not @visits(token).is_empty() or @record_count(token) > 1)
    }
  }

  claim has_same_merges(self, old self)

  if window_starts_before(today, first_kept) { return :too_recent }
  count = (reveal @households).count_before(first_kept)
  (reveal @households).clear_before(first_kept)
  :cleared(count)
}

// Forgets a household, given any of its tokens. Its records are no longer merged, take no room in a
// save, and are each like one that has never come. It refuses if the household has any visit.
pub fn Coalition.forget(edit self, token: Token) -> Forgetting {
  require @accepts(token)
  claim (result == :forgotten) == (old self).visits(token).is_empty()
  claim if result == :has_visits { identical(self, old self) }

  // No household or record loses a visit, or gains one.
  claim every other: Token {
    if @accepts(other) { @visits(other) == (old self).visits(other) }
  }

  claim every other: Token, visit: Visit { @owns(other, visit) == (old self).owns(other, visit) }

  // This household's records are parted from each other, and no others are joined or split.
  claim every a: Token, b: Token {
    if result == :forgotten and @accepts(a) and @accepts(b) {
      @is_same_household(a, b)
        == if (old self).is_same_household(a, token) {
          is_same_record(a, b)
        } else {
          (old self).is_same_household(a, b)
        }
    }
  }

  // They're no longer remembered, and all other records are as they were.
  claim every other: Token {
    if result == :forgotten and @accepts(other) {
      opened(@households).mentions(record_id(other))
        == (opened(old @households).mentions(record_id(other))
          and not (old self).is_same_household(other, token))
    }
  }

  if not @visits(token).is_empty() { return :has_visits }
  (reveal @households).forget(record_id(token))
  :forgotten
}

// Returns every visit and merge, and whose visits are whose, encrypted under the coalition's key
// for the caller to store.
pub fn Coalition.save(self) -> List<u8> {
  claim is_save_of(result, opened(@key), opened(@households))

  cipher.encrypt(reveal @key, bytes.encode(reveal @households))
}

// Reads what `save` returned. The limit isn't saved, so this is also how to change it.
pub fn Coalition.restore(key: [u8; 16], limit: Limit, saved: [u8]) -> Coalition fails RestoreError {
  claim if succeeds { result.limit == limit and result.has_key(key) }
  claim (fails :wrong_key_or_damaged) == (cipher.decrypt(key, saved) is none)
  claim every earlier: Households {
    if is_save_of(saved, key, earlier) {
      succeeds and bytes.is_copy<Households>(opened(result.households), earlier)
    }
  }

  plain = cipher.decrypt(key, saved) else fail RestoreError.wrong_key_or_damaged
  known = bytes.try_decode<Households>(plain) else fail RestoreError.unknown_format
  Coalition.of(key, limit, known)
}

// Whether one more visit on `date` would keep these within the limit, in the thirty days that end
// with it.
fn Coalition.has_room(self, visits: [Visit], date: Date) -> Bool {
  count_in_window(visits, date) < @limit
}

// Returns the answer to a correction, without making it.
fn Coalition.judge_correction(
  self,
  wrong_token: Token,
  wrong: Visit,
  right_token: Token,
  right: Visit,
) -> Correction {
  require @accepts(wrong_token) and @accepts(right_token)

  if not @visits(wrong_token).has(wrong) { return :no_such_visit }

  is_same_household = @is_same_household(wrong_token, right_token)
  remaining = @visits(right_token).filter(visit => not (is_same_household and visit == wrong))
  if remaining.has(right) { return :already_recorded }

  // A correction that keeps the household and the date adds no visit to any day, so needs no room.
  if is_same_household and wrong.date == right.date { return :corrected }

  if @has_room(remaining, right.date) { :corrected } else { :over_limit }
}

// The rest of this file is for claims and proofs. First come their words for records and visits.

internal spec fn is_same_record(one: Token, other: Token) -> Bool {
  record_id(one) == record_id(other)
}

// Whether a visit belongs to this token's record, as `own_visits` shows it.
internal spec fn Coalition.owns(self, token: Token, visit: Visit) -> Bool {
  opened(@households).owns(record_id(token), visit)
}

// Whether a token is of either of two households.
spec fn Coalition.is_either(self, token: Token, one: Token, other: Token) -> Bool {
  require @accepts(token) and @accepts(one) and @accepts(other)

  @is_same_household(token, one) or @is_same_household(token, other)
}

spec fn is_union(all: [Visit], first: [Visit], second: [Visit]) -> Bool {
  every visit: Visit { all.has(visit) == (first.has(visit) or second.has(visit)) }
}

// What a household's visits would be, once the household of `named` had withdrawn a mistake.
spec fn Coalition.visits_without(self, token: Token, named: Token, mistake: Visit) -> [Visit] {
  require @accepts(token) and @accepts(named)

  if @is_same_household(token, named) {
    @visits(token).filter(visit => visit != mistake)
  } else {
    @visits(token)
  }
}

// Whether a visit would still belong to a record, after that withdrawal.
spec fn Coalition.owns_without(
  self,
  token: Token,
  visit: Visit,
  named: Token,
  mistake: Visit,
) -> Bool {
  require @accepts(token) and @accepts(named)

  @owns(token, visit) and not (visit == mistake and @is_same_household(token, named))
}

// A household has exactly the visits that belong to its records.
internal proof fn visits_are_owned(coalition: Coalition, token: Token, visit: Visit) {
  require coalition.accepts(token)
  claim coalition.visits(token).has(visit) == any record: Token {
    coalition.accepts(record)
      and coalition.is_same_household(record, token)
      and coalition.owns(record, visit)
  }

  owner = tokens.with_id(token, opened(coalition.households).owner(record_id(token), visit))
  prove coalition.accepts(owner) and coalition.is_same_household(owner, token)
  prove coalition.owns(owner, visit) == coalition.visits(token).has(visit)
}

// These say what a call leaves as it was.

spec fn has_same_limit_and_issuer(after: Coalition, before: Coalition) -> Bool {
  after.limit == before.limit and identical(after.issuer, before.issuer)
}

spec fn has_same_merges(after: Coalition, before: Coalition) -> Bool {
  every id: RecordId {
    opened(after.households).filing_id(id) == opened(before.households).filing_id(id)
  }
}

// These are about the key, saves and whatever else is sealed.

internal spec fn Coalition.has_key(self, key: [u8; 16]) -> Bool { opened(@key) == key }

// Whether these bytes are all the visits and merges and nothing else, encrypted under the key.
spec fn is_save_of(saved: [u8], key: [u8; 16], known: Households) -> Bool {
  any plain: List<u8> {
    bytes.spells(plain, known) and cipher.is_encryption(saved, key, plain)
  }
}

// The proof of a restart in proved.stet has to name the households, and can't see a private field.
internal spec fn Coalition.all_households(self) -> Households { opened(@households) }

// Claims call this, since they can't say `reveal` themselves.
fn opened<T: Owned>(seal: Private<T>) -> read T { reveal seal }
