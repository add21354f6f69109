// A query as a planner sends it, and the key that it comes to.
import error
import json { Json }
import ./stack { Key, MetacentricHeight, Particulars, Query, RowOffset, StackHeight, TierWeights }
import ./vessel { BayNumber, Vessel, VesselName }

// In place of a Query's particulars, this names the vessel and the bay that they're taken from.
pub data Question {
  tier_weights_t: TierWeights,
  row_offset_m: RowOffset,
  stack_height_m: StackHeight,
  metacentric_height_m: MetacentricHeight,
  vessel: VesselName? = none,
  bay: BayNumber? = none,
}

// A null is refused, so a client that has lost its vessel isn't answered for the assumed one.
pub Question is Json { null_is_none = false }

// `filed` is what's now on file under the vessel's name, if there's one. This fails with a 400 if
// the stack has no place on it.
pub fn Question.key(self, filed: Vessel?) -> Key {
  if @vessel is none and @bay is none { return @key_with(none) }

  if @vessel is none { fail refusal("vessel", "is needed with a bay") }
  number = @bay else fail refusal("bay", "is needed with a vessel")
  named = filed else fail refusal("vessel", "isn't on file")
  particulars = named.particulars(number) else fail refusal("bay", "isn't one of the vessel's")
  if not named.has_row(@row_offset_m) {
    fail refusal("row_offset_m", "is more than half the vessel's breadth from the centreline")
  }

  @key_with(particulars)
}

fn refusal(field: Str, reason: error.Sentence) -> error.Error {
  error.with_field(error.bad_request(reason), field)
}

pub fn Question.key_with(self, particulars: Particulars?) -> Key {
  query = Query {
    tier_weights_t: @tier_weights_t,
    row_offset_m: @row_offset_m,
    stack_height_m: @stack_height_m,
    metacentric_height_m: @metacentric_height_m,
    particulars,
  }

  query.canonical()
}
