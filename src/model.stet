// The version of the model, which is the formula, the constants and the limits together.
//
// Answers are filed for good, so a model that gives other figures or verdicts needs another
// version, or stacks that were asked about before would keep their old ones. The build sees to
// that: it assesses some sample stacks, and looks up the fingerprint of what it gets. If the
// samples miss a change, `State.answer_for` refuses the answers that it has made stale.
import codec
import json
import random
import sha256
import ./forces { TierForces }
import ./lashing { Tier, assess, judge }
import ./stack {
  Degrees, CanonicalKey, Kilonewtons, MetacentricHeight, Metres, Particulars, Key, Tonnes, assumed,
}

data Version {
  fingerprint: Text,
  assumed: Particulars,  // A key without a vessel doesn't hold these, and its usage needs them.
}

// Every version, from 1 on. Add a new one at the end, and never edit or remove one, since answers
// are on file under its position.
const versions: List<Version> = [
  Version {
    fingerprint: "4c83f49f4b305867-c398ea1d5cea3971",
    assumed: Particulars {
      roll_degrees: 22,
      roll_radius_m: 15.6,
      deck_height_m: 12,
      racking_limit_kn: 150,
      corner_pull_limit_kn: 250,
    },
  },
]

pub const model_version: Int = present_number()

// The particulars that `version` judged `key` by. It's none if a later build assumed them.
pub fn particulars_for(key: CanonicalKey, version: Int) -> Particulars? {
  if key.particulars is some(own) { return own }
  if 1 <= version <= versions.size { versions[version - 1].assumed } else { none }
}

fn present_number() -> Int {
  present = Version { fingerprint: fingerprint(), assumed }
  number_of(present)
    else panic("the model has changed, so add this to the end of `versions`: {present}")
}

fn number_of(version: Version) -> Int? { versions.find(version).map(at => at + 1) }

// The first half is from the assumed vessel, and the second from the same stacks on other vessels.
fn fingerprint() -> Text {
  on_vessels = sample_keys_on_vessels()
  bays = on_vessels.filter_map(key => key.particulars)
  "{digest(sample_keys(), [assumed])}-{digest(on_vessels, bays)}"
}

fn digest(keys: [CanonicalKey], bays: [Particulars]) -> Text {
  var hash = sha256.Sha256.new()
  for key in keys { hash.add(json.encode(assess(key))) }
  for particulars in bays { hash.add(json.encode(tiers_at_the_limits(particulars))) }
  codec.hex(hash.digest()[..8])
}

// If you change the model for stacks that these miss, add such a stack. Any change to the samples
// makes a new version, so every stack is then answered afresh.
fn sample_keys() -> List<CanonicalKey> {
  var rng = random.new(1), keys = List<CanonicalKey>()
  for tiers in 1..=12 {
    for _ in 0..10 { keys.push(random_key(edit rng, tiers, shrink: 25)) }
  }

  // The forces on these are so large that they show even a tiny change in a constant.
  for tiers in [1, 10, 30, 100] { keys.push(random_key(edit rng, tiers, shrink: 1)) }
  keys
}

// Each number is drawn from its range, divided by `shrink`. At 25, that's like a real stack within
// 4 m of the centreline.
fn random_key(edit rng: random.Rng, tiers: Size, shrink: Int) -> CanonicalKey {
  Key {
    tier_weights_t: List.filled_by(tiers, _ => Tonnes.units(rng.between(1, 1_000_000 / shrink))),
    row_offset_m: Metres.units(rng.between(0, 100_000 / shrink)),
    stack_height_m: Metres.units(rng.between(1, 1_000_000 / shrink)),
    metacentric_height_m: MetacentricHeight.units(
      rng.between(1, 9_000_000_000_000_000_000 / shrink)
    ),
  }
}

fn sample_keys_on_vessels() -> List<CanonicalKey> {
  var rng = random.new(2)
  sample_keys().map(key => Key { ..key, particulars: random_particulars(edit rng) })
}

// Each figure is drawn from the whole of its range.
fn random_particulars(edit rng: random.Rng) -> Particulars {
  Particulars {
    roll_degrees: Degrees.units(rng.between(5_000, 45_000)),
    roll_radius_m: Metres.units(rng.between(4_000, 40_000)),
    deck_height_m: Metres.units(rng.between(0, 50_000)),
    racking_limit_kn: Kilonewtons.units(rng.between(1_000, 5_000_000)),
    corner_pull_limit_kn: Kilonewtons.units(rng.between(1_000, 5_000_000)),
  }
}

// No sample stack lands just on a limit, so these tiers do, or miss it by a newton.
fn tiers_at_the_limits(particulars: Particulars) -> List<Tier> {
  weight_above_kn: Kilonewtons = 200
  var tiers = List<Tier>()
  for newtons in -1..=1 {
    nudge = Kilonewtons.units(newtons)
    racking_kn = particulars.racking_limit_kn + nudge
    for excess in [nudge, particulars.corner_pull_limit_kn * 4 + nudge] {
      uplift_kn = weight_above_kn + excess
      tiers.push(judge(TierForces { racking_kn, uplift_kn, weight_above_kn }, particulars))
    }
  }

  tiers
}
