// How near a stack is to its limits, as one figure and one word.
import json { Json }
import ./lashing { Tier }
import ./stack { ForceLimit, Kilonewtons, Limits }

pub type ForceKind = racking | corner_pull
pub type Grade = pass | narrow_pass | fail

pub data Usage is Json { percent: Int, force: ForceKind, grade: Grade }

// A force over its limit. It's kept as a fraction, so that shares are compared exactly.
data Share { force_kn: Kilonewtons, limit_kn: ForceLimit }

fn Share.exceeds(self, other: Share) -> Bool {
  i128(@force_kn.units) * other.limit_kn.units > i128(other.force_kn.units) * @limit_kn.units
}

// To the nearest whole percent, with a half going up.
fn Share.percent(self) -> Int {
  @force_kn.units.mul_div(100, @limit_kn.units, :half_up) else panic("a limit is at least 1 kN")
}

pub fn usage_of(tiers: [Tier], limits: Limits) -> Usage {
  var racking = Share { force_kn: 0, limit_kn: limits.racking_kn }
  var pull = Share { force_kn: 0, limit_kn: limits.corner_pull_kn }
  for tier in tiers {
    racking.force_kn = max(racking.force_kn, tier.racking_kn)
    pull.force_kn = max(pull.force_kn, tier.corner_pull_kn)
  }

  force: ForceKind = if pull.exceeds(racking) { :corner_pull } else { :racking }
  greatest = if force is :racking { racking } else { pull }
  Usage { percent: greatest.percent(), force, grade: greatest.grade() }
}

fn Share.grade(self) -> Grade {
  // This can't go by the percent, since a force that's just over its limit rounds to 100.
  if @force_kn > @limit_kn { return :fail }
  if @percent() < 90 { :pass } else { :narrow_pass }
}
