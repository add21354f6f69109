// A query as a planner sends it, and the key that it comes to.
import error
import json { Json }
import ./lashing { assess }
import ./stack {
  CanonicalKey, MetacentricHeight, Particulars, Key, RowOffset, StackHeight, TierWeights,
  could_exist, is_tall_enough,
}
import ./vessel { BayNumber, Vessel, VesselName, are_those_of }

// In place of a key's particulars, this names the vessel and the bay that they're taken from.
// A figure's name has to end in one of the `units` in figures.stet.
pub data Query {
  tier_weights_t: TierWeights,
  row_offset_m: RowOffset,
  stack_height_m: StackHeight,
  metacentric_height_m: MetacentricHeight,
  vessel: VesselName? = none,
  bay: BayNumber? = none,
}

// A null is refused, so a client that has lost its vessel isn't answered for the assumed one.
pub Query is Json { null_is_none = false }

// `filed` is what's now on file under the vessel's name, if there's one. This fails with a 400 if
// the stack can't exist, or has no place on it.
pub fn Query.key(self, filed: Vessel?) -> CanonicalKey {
  claim succeeds == (@could_exist() and @has_a_place(filed))
  claim if succeeds { @is_keyed_by(result, filed) }

  // A stack is never passed while a tier is over its own bay's limit.
  claim if succeeds and filed is some(named) and not assess(result).limit_exceeded {
    every own in named.bays {
      if @bay == own.bay {
        every tier in assess(result).tiers {
          tier.racking_kn <= own.racking_limit_kn
            and tier.corner_pull_kn <= own.corner_pull_limit_kn
        }
      }
    }
  }

  if not is_tall_enough(@stack_height_m, @tier_weights_t) {
    fail refusal("stack_height_m", "is the whole stack's height, and must be at least 1.2 m a tier")
  }

  if @vessel is none and @bay is none { return @key_with(none) }

  if @vessel is none { fail refusal("vessel", "is needed with a bay") }
  number = @bay else fail refusal("bay", "is needed with a vessel")
  named = filed else fail refusal("vessel", "isn't on file")
  particulars = named.particulars(number) else fail refusal("bay", "isn't one of the vessel's")
  if not named.has_row(@row_offset_m) {
    fail refusal("row_offset_m", "is more than half the vessel's breadth from the centreline")
  }

  @key_with(particulars)
}

fn refusal(field: Str, reason: error.Sentence) -> error.Error {
  error.with_field(error.bad_request(reason), field)
}

pub fn Query.key_with(self, particulars: Particulars?) -> CanonicalKey {
  claim result.tier_weights_t == @tier_weights_t and result.row_offset_m == @row_offset_m.abs()
  claim result.stack_height_m == @stack_height_m and result.particulars == particulars
  claim result.metacentric_height_m == @metacentric_height_m

  as_sent = Key {
    tier_weights_t: @tier_weights_t,
    row_offset_m: @row_offset_m,
    stack_height_m: @stack_height_m,
    metacentric_height_m: @metacentric_height_m,
    particulars,
  }

  as_sent.canonical()
}

pub spec fn Query.could_exist(self) -> Bool { could_exist(@stack_height_m, @tier_weights_t.size) }

// Whether this names neither a vessel nor a bay, or else names a bay that `filed` has, and a row
// within half its breadth.
pub spec fn Query.has_a_place(self, filed: Vessel?) -> Bool {
  if @vessel is none { return @bay is none }
  filed is some(named)
    and named.bays.any(own => @bay == own.bay)
    and -named.breadth_m.units <= 2 * @row_offset_m.units <= named.breadth_m.units
}

// Whether `key` has the particulars of the bay that this names, or none if it names no vessel.
pub spec fn Query.is_keyed_by(self, key: CanonicalKey, filed: Vessel?) -> Bool {
  if @vessel is none { return key.particulars is none }
  filed is some(named) and key.particulars is some(particulars) and every own in named.bays {
    if @bay == own.bay { are_those_of(particulars, named, own) }
  }
}
