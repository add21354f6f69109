// A query as a planner sends it, and the key that it comes to.
import json { Json }
import ./stack { Key, MetacentricHeight, Particulars, Query, RowOffset, StackHeight, TierWeights }

// Unlike a Query, this has no particulars, since a planner doesn't send those with a stack.
pub data Question is Json {
  tier_weights_t: TierWeights,
  row_offset_m: RowOffset,
  stack_height_m: StackHeight,
  metacentric_height_m: MetacentricHeight,
}

pub fn Question.key_with(self, particulars: Particulars?) -> Key {
  query = Query {
    tier_weights_t: @tier_weights_t,
    row_offset_m: @row_offset_m,
    stack_height_m: @stack_height_m,
    metacentric_height_m: @metacentric_height_m,
    particulars,
  }

  query.canonical()
}
