deps/food.pantry/pantry.stet
pantry has: BlankName Clearing Coalition Correction Forgetting Limit Outcome PantryId RestoreError Separation Token Visit Withdrawal
import food/pantry
pub type Token = tokens.Token
pub type BlankName = tokens.BlankName
pub type PantryId = history.PantryId
pub type Visit = history.Visit
pub type Limit = Int where it >= 0
pub type Outcome = recorded | already_recorded | over_limit
pub type Withdrawal = withdrawn | no_such_visit
pub type Separation = separated | not_merged
pub type Forgetting = forgotten | has_visits
pub type Correction = corrected | already_recorded | no_such_visit | over_limit
pub type Clearing = cleared(i128) | too_recent
pub type RestoreError = wrong_key_or_damaged | unknown_format
RestoreError is Shown
pub type Coalition { pub readonly limit: Limit, … }
pub fn Coalition.new(key: [u8; 16], limit: Limit) -> Coalition
pub fn Coalition.token(self, name: Str, address: Str) -> Token fails BlankName
pub fn Coalition.accepts(self, token: Token) -> Bool
pub fn Coalition.is_same_household(self, one: Token, other: Token) -> Bool require @accepts(one) and @accepts(other)
pub fn Coalition.visits(self, token: Token) -> [Visit] require @accepts(token)
pub fn Coalition.own_visits(self, token: Token) -> List<Visit> require @accepts(token)
pub fn Coalition.record_count(self, token: Token) -> Size require @accepts(token)
pub fn Coalition.is_allowed(self, token: Token, date: Date) -> Bool require @accepts(token)
pub fn Coalition.record(edit self, token: Token, pantry: PantryId, date: Date) -> Outcome require @accepts(token)
pub fn Coalition.withdraw(edit self, token: Token, pantry: PantryId, date: Date) -> Withdrawal require @accepts(token)
pub fn Coalition.correct(edit self, wrong_token: Token, wrong_pantry: PantryId, wrong_date: Date, right_token: Token, right_pantry: PantryId, right_date: Date) -> Correction require @accepts(wrong_token) and @accepts(right_token)
pub fn Coalition.merge(edit self, one: Token, other: Token) require @accepts(one) and @accepts(other)
pub fn Coalition.separate(edit self, token: Token) -> Separation require @accepts(token)
pub fn Coalition.clear_old_visits(edit self, today: Date, first_kept: Date) -> Clearing
pub fn Coalition.forget(edit self, token: Token) -> Forgetting require @accepts(token)
pub fn Coalition.save(self) -> List<u8>
pub fn Coalition.restore(key: [u8; 16], limit: Limit, saved: [u8]) -> Coalition fails RestoreError
deps/food.pantry/token.stet
pub type Token { … }
pub data BlankName {}
BlankName is Shown
deps/food.pantry/history.stet
pub type PantryId = distinct Int
pub data Visit { date: Date, pantry: PantryId }
