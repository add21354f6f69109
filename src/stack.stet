// A stack's figures, and the key that its answer is filed under.
//
// Every number is an exact decimal. So 20, 20.0 and 2e1 are one weight, there's no negative zero,
// and two metacentric heights that a float would round together stay apart.
import json { Json }

pub type Tonnes = Decimal(3)
pub type Metres = Decimal(3)
pub type Degrees = Decimal(3)
pub type Kilonewtons = Decimal(3)

// The upper limits are far beyond any ship's. They keep rows small, and catch a wrong unit.
pub type TierWeight = Tonnes where 0 < it <= 1_000
pub type TierWeights = List<TierWeight> where 1 <= it.size <= 100, "must have 1 to 100 tiers"
pub type RowOffset = Metres where -100 <= it <= 100
pub type StackHeight = Metres where 0 < it <= 1_000

// 17 places hold any double from 0.1 up, in its shortest form. A finer number is refused.
pub type MetacentricHeight = Decimal(17) where 0 < it <= 90

// A half-height box is a little taller than this, so a stack that has less can't exist.
const least_tier_height_m: Metres = 1.2

pub fn is_tall_enough(height_m: StackHeight, weights: TierWeights) -> Bool {
  claim result == could_exist(height_m, weights.size)

  height_m >= least_tier_height_m * weights.size
}

// The same rule in millimetres, for claims. It's kept apart so that one slip can't change both.
pub spec fn could_exist(height_m: StackHeight, tier_count: Int) -> Bool {
  height_m.units >= 1_200 * tier_count
}

pub type RollAngle = Degrees where 5 <= it <= 45
pub type RollRadius = Metres where 4 <= it <= 40  // the radius of gyration
pub type DeckHeight = Metres where 0 <= it <= 50  // above the roll axis
pub type ForceLimit = Kilonewtons where 1 <= it <= 5_000

// All that the forces and verdicts take from a vessel and its bay.
pub data Particulars is Json {
  roll_degrees: RollAngle,
  roll_radius_m: RollRadius,
  deck_height_m: DeckHeight,
  racking_limit_kn: ForceLimit,
  corner_pull_limit_kn: ForceLimit,
}

// These stand in when a query names no vessel. The roll radius is 0.39 of a 40 m beam, and the
// limits are the usual ones for an ISO container's end frame, and for a twistlock in tension.
pub const assumed = Particulars {
  roll_degrees: 22,
  roll_radius_m: 15.6,
  deck_height_m: 12,
  racking_limit_kn: 150,
  corner_pull_limit_kn: 250,
}

// All that an answer depends on. A planner sends a `Query`, and this is what that comes to.
pub data Key is Json {
  tier_weights_t: TierWeights,  // from the bottom tier up
  row_offset_m: RowOffset,      // from the centreline, and negative to port
  stack_height_m: StackHeight,
  metacentric_height_m: MetacentricHeight,
  particulars: Particulars? = none,  // none if no vessel was named, and then left out of the JSON
}

pub fn Key.particulars_or_assumed(self) -> Particulars { @particulars else assumed }

// A row and its mirror share an answer, so the one on the starboard side stands for both.
pub type CanonicalKey = Key where it.row_offset_m >= 0

pub fn Key.canonical(self) -> CanonicalKey { Key { ..self, row_offset_m: @row_offset_m.abs() } }

// Returns the text that this key's answer is filed under. It's the whole key and not a hash, so
// two different keys can't collide.
pub fn Key.key_text(self) -> Text { json.encode(@canonical()) }

// Whether two keys have the same stack and particulars, in one row or in mirrored rows.
pub spec fn is_same_or_mirrored(a: Key, b: Key) -> Bool {
  a.tier_weights_t == b.tier_weights_t
    and a.stack_height_m == b.stack_height_m
    and a.metacentric_height_m == b.metacentric_height_m
    and a.particulars == b.particulars
    and (a.row_offset_m == b.row_offset_m or a.row_offset_m == -b.row_offset_m)
}

pub proof fn canonical_form_is_stable(key: Key) {
  claim key.canonical().canonical() == key.canonical()
}

pub proof fn only_the_same_stack_shares_a_key(a: Key, b: Key) {
  claim (a.canonical() == b.canonical()) == is_same_or_mirrored(a, b)
  claim if is_same_or_mirrored(a, b) { a.key_text() == b.key_text() }

  // A key's text reads back as that key, which is why no other key can have the same text.
  claim if a.key_text() == b.key_text() {
    json.try_decode<Key>(a.key_text()) == a.canonical() and is_same_or_mirrored(a, b)
  }
}

pub proof fn metacentric_heights_never_share_a_key(a: Key, b: Key) {
  require a.metacentric_height_m != b.metacentric_height_m

  claim a.canonical() != b.canonical()
  claim json.try_decode<Key>(a.key_text()) == a.canonical() and a.key_text() != b.key_text()
}

pub proof fn other_particulars_never_share_a_key(a: Key, b: Key) {
  require a.particulars != b.particulars

  claim a.canonical() != b.canonical()
  claim json.try_decode<Key>(a.key_text()) == a.canonical() and a.key_text() != b.key_text()
}
