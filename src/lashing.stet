// Judges a stack's forces against the lashing limits.
//
// Each verdict is drawn from the rounded figures beside it, so a planner can check it by eye.
import json { Json }
import server/store
import ./forces { TierForces, tier_forces }
import ./stack { CanonicalKey, Kilonewtons, Particulars }

pub type Tier {
  pub readonly racking_kn: Kilonewtons,
  pub readonly uplift_kn: Kilonewtons,
  pub readonly weight_above_kn: Kilonewtons,
  pub readonly corner_pull_kn: Kilonewtons,  // on each of the two twistlocks on the raised side
  pub readonly lifting: Bool,
  pub readonly racking_limit_exceeded: Bool,
  pub readonly corner_pull_limit_exceeded: Bool,
}
  claim @lifting == (@uplift_kn > @weight_above_kn)

pub type Assessment { pub readonly limit_exceeded: Bool, pub readonly tiers: List<Tier> }
  claim @limit_exceeded
    == @tiers.any(tier => tier.racking_limit_exceeded or tier.corner_pull_limit_exceeded)

pub Assessment is Json, store.Row
pub Tier is Json, store.Row

pub fn judge(forces: TierForces, particulars: Particulars) -> Tier {
  claim reports(result, forces)
  claim pulls_a_quarter_of_its_excess(result)
  claim result.racking_limit_exceeded == (result.racking_kn > particulars.racking_limit_kn)
  claim result.corner_pull_limit_exceeded
    == (result.corner_pull_kn > particulars.corner_pull_limit_kn)
  claim (result.corner_pull_kn > 0) == result.lifting

  TierForces { racking_kn, uplift_kn, weight_above_kn } = forces
  lifting = uplift_kn > weight_above_kn

  // The uplift is stated for the whole tier, so each corner's share of the excess is a quarter.
  corner_pull_kn: Kilonewtons = if lifting { (uplift_kn - weight_above_kn).div(4, :up) } else { 0 }

  Tier {
    racking_kn,
    uplift_kn,
    weight_above_kn,
    corner_pull_kn,
    lifting,
    racking_limit_exceeded: racking_kn > particulars.racking_limit_kn,
    corner_pull_limit_exceeded: corner_pull_kn > particulars.corner_pull_limit_kn,
  }
}

pub fn assess(key: CanonicalKey) -> Assessment {
  // The limits are the key's own, or the usual ones if it has no particulars.
  spec racking_limit = key.particulars?.racking_limit_kn else 150
  spec pull_limit = key.particulars?.corner_pull_limit_kn else 250

  claim never panics
  claim terminates
  claim result.tiers.size == key.tier_weights_t.size

  // Each tier reports the forces that were worked out for it.
  claim every at, tier in result.tiers { reports(tier, tier_forces(key)[at]) }
  claim every tier in result.tiers { pulls_a_quarter_of_its_excess(tier) }

  // Each tier says which of the limits it's over.
  claim every tier in result.tiers {
    tier.racking_limit_exceeded == (tier.racking_kn > racking_limit)
      and tier.corner_pull_limit_exceeded == (tier.corner_pull_kn > pull_limit)
  }

  // A stack passes just when no end frame and no corner takes more than its limit.
  claim result.limit_exceeded
    == result.tiers.any(tier => tier.racking_kn > racking_limit or tier.corner_pull_kn > pull_limit)

  // The same holds without the rounded corner pull, since the excess is shared by four corners.
  claim result.limit_exceeded == result.tiers.any(
    tier => tier.racking_kn > racking_limit
      or tier.uplift_kn - tier.weight_above_kn > pull_limit * 4
  )

  // Nothing is said to lift while the tiers from it up outweigh its uplift. A kilogram is 9.81 N.
  claim every at, tier in result.tiers {
    tier.lifting == (tier.uplift_kn.units * 100 > key.tier_weights_t[at..].sum().units * 981)
  }

  particulars = key.particulars_or_assumed()
  tiers = tier_forces(key).map(forces => judge(forces, particulars))
  limit_exceeded = tiers.any(tier => tier.racking_limit_exceeded or tier.corner_pull_limit_exceeded)
  Assessment { limit_exceeded, tiers }
}

spec fn reports(tier: Tier, forces: TierForces) -> Bool {
  tier.racking_kn == forces.racking_kn
    and tier.uplift_kn == forces.uplift_kn
    and tier.weight_above_kn == forces.weight_above_kn
}

// Whether the corner pull is the fewest whole newtons with which four corners hold the tier down.
spec fn pulls_a_quarter_of_its_excess(tier: Tier) -> Bool {
  excess = max(tier.uplift_kn.units - tier.weight_above_kn.units, 0)
  excess <= 4 * tier.corner_pull_kn.units < excess + 4
}
