// How near a stack is to its limits, as one figure and one word.
import json { Json }
import ./lashing { Tier }
import ./stack { ForceLimit, Kilonewtons, Particulars }

pub type ForceKind = racking | corner_pull
pub type Grade = pass | narrow_pass | fail

pub data Usage is Json { percent: Int, force: ForceKind, grade: Grade }

// A force over its limit. It's kept as a fraction, so that shares are compared exactly.
data Share { force_kn: Kilonewtons, limit_kn: ForceLimit }

fn Share.exceeds(self, other: Share) -> Bool {
  i128(@force_kn.units) * other.limit_kn.units > i128(other.force_kn.units) * @limit_kn.units
}

// To the nearest whole percent, with a half going up.
fn Share.percent(self) -> Int {
  @force_kn.units.mul_div(100, @limit_kn.units, :half_up) else panic("a limit is at least 1 kN")
}

pub fn usage_of(tiers: [Tier], particulars: Particulars) -> Usage {
  claim never panics
  claim terminates
  claim is_usage_of(result, tiers, particulars.racking_limit_kn, particulars.corner_pull_limit_kn)

  // A planner is never told to load a stack that's over a limit, or to restow one that isn't.
  claim (result.grade is :fail) == tiers.any(
    tier => tier.racking_kn > particulars.racking_limit_kn
      or tier.corner_pull_kn > particulars.corner_pull_limit_kn
  )

  var racking = Share { force_kn: 0, limit_kn: particulars.racking_limit_kn }
  var pull = Share { force_kn: 0, limit_kn: particulars.corner_pull_limit_kn }
  for at, tier in tiers {
    invariant racking.force_kn.units == greatest_newtons(tiers[..at], :racking)
    invariant pull.force_kn.units == greatest_newtons(tiers[..at], :corner_pull)

    racking.force_kn = max(racking.force_kn, tier.racking_kn)
    pull.force_kn = max(pull.force_kn, tier.corner_pull_kn)
  }

  force: ForceKind = if pull.exceeds(racking) { :corner_pull } else { :racking }
  greatest = if force is :racking { racking } else { pull }
  Usage { percent: greatest.percent(), force, grade: greatest.grade() }
}

fn Share.grade(self) -> Grade {
  // This can't go by the percent, since a force that's just over its limit rounds to 100.
  if @force_kn > @limit_kn { return :fail }
  if @percent() < 90 { :pass } else { :narrow_pass }
}

// Whether `usage` is what README.md says that it is, for these tiers and limits.
pub spec fn is_usage_of(
  usage: Usage,
  tiers: [Tier],
  racking_limit_kn: ForceLimit,
  corner_pull_limit_kn: ForceLimit,
) -> Bool {
  racking = greatest_newtons(tiers, :racking)
  pull = greatest_newtons(tiers, :corner_pull)
  (racking_limit, pull_limit) = (racking_limit_kn.units, corner_pull_limit_kn.units)
  is_racking = racking * pull_limit >= pull * racking_limit
  (force, limit) = if is_racking { (racking, racking_limit) } else { (pull, pull_limit) }
  is_over = racking > racking_limit or pull > pull_limit

  (usage.force is :racking) == is_racking
    and (2 * usage.percent - 1) * limit <= 200 * force < (2 * usage.percent + 1) * limit
    and (usage.grade is :pass) == (usage.percent < 90)
    and (usage.grade is :narrow_pass) == (90 <= usage.percent <= 100 and not is_over)
    and (usage.grade is :fail) == (usage.percent > 100 or is_over)
}

spec fn newtons(tier: Tier, kind: ForceKind) -> Int {
  if kind is :racking { tier.racking_kn.units } else { tier.corner_pull_kn.units }
}

spec fn greatest_newtons(tiers: [Tier], kind: ForceKind) -> Int {
  claim result >= 0 and every tier in tiers { newtons(tier, kind) <= result }
  claim result == 0 or any tier in tiers { newtons(tier, kind) == result }

  last = tiers.last() else return 0
  max(greatest_newtons(tiers[..tiers.size - 1], kind), newtons(last, kind))
}
