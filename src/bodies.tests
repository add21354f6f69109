// Builds the bodies that tests send. Each value is given as JSON text, so that a test can choose
// how a number is written, or send something that isn't one.
import json
import ./stack { Metres, Particulars, Key }

// Each field's name, and its value as JSON.
pub type Fields = List<(Text, Text)>

fn object(fields: Fields) -> Text {
  "\{{fields.map(((name, value)) => "{json.quote(name)}:{value}").join(",")}}"
}

// `more` goes after the stack's own fields.
pub fn query(
  weights: Str = "[24,20,12]",
  row: Str = "5",
  height: Str = "7.8",
  gm: Str = "1.5",
  more: Fields = [],
) -> Text {
  stack: Fields = [
    ("tier_weights_t", weights),
    ("row_offset_m", row),
    ("stack_height_m", height),
    ("metacentric_height_m", gm),
  ]

  object(stack + more)
}

// The fields by which a query names a vessel and one of its bays.
pub fn place(vessel: Str, number: Int) -> Fields {
  [("vessel", json.quote(vessel)), ("bay", "{number}")]
}

// Three tiers of 24 t, which pass on the assumed vessel and rack on the feeder.
pub fn heavy_stack(more: Fields = [], row: Str = "-10") -> Text {
  query("[24,24,24]", row, more: more)
}

pub fn equal_tiers(count: Size, weight: Str, height: Str, more: Fields = []) -> Text {
  query("[{"{weight},".repeat(count - 1)}{weight}]", "-10", height, more: more)
}

// A query about a generated stack. It leaves out the particulars, which a planner can't send.
pub fn query_about(stack: Key, more: Fields = []) -> Text {
  query(
    json.encode(stack.tier_weights_t),
    json.encode(stack.row_offset_m),
    json.encode(stack.stack_height_m),
    json.encode(stack.metacentric_height_m),
    more,
  )
}

pub fn least_height(stack: Key) -> Metres { Metres.units(1_200 * stack.tier_weights_t.size) }

// A generated stack is often too short to be answered, so this raises it to the least height.
pub fn made_tall_enough(stack: Key) -> Key {
  Key { ..stack, stack_height_m: max(stack.stack_height_m, least_height(stack)) }
}

pub fn bay(number: Str = "2", deck: Str = "7.5", racking: Str = "150", pull: Str = "250") -> Text {
  object([
    ("bay", number),
    ("deck_height_m", deck),
    ("racking_limit_kn", racking),
    ("corner_pull_limit_kn", pull),
  ])
}

pub const feeder_bays: List<Text> = [
  bay("6", deck: "5", racking: "160"),
  bay("2"),
  bay("10", racking: "165.217", pull: "202.975"),
  bay("14", racking: "165.217", pull: "202.974"),
]

// A small vessel, which rolls harder than the assumed one.
pub fn feeder(
  replaces: Str = "0",
  roll: Str = "28",
  radius: Str = "9.75",
  breadth: Str = "25",
  bays: [Text] = feeder_bays,
  more: Fields = [],
) -> Text {
  vessel: Fields = [
    ("replaces", replaces),
    ("roll_degrees", roll),
    ("roll_radius_m", radius),
    ("breadth_m", breadth),
    ("bays", "[{bays.join(",")}]"),
  ]

  object(vessel + more)
}

// A feeder that has only bay 1.
pub fn gannet(roll: Str = "28", pull: Str = "250") -> Text {
  feeder(roll: roll, bays: [bay("1", pull: pull)])
}

// A vessel whose bay 2 has these particulars, between two bays that don't.
pub fn vessel_with(particulars: Particulars, replaces: Int = 0, breadth: Int = 25) -> Text {
  Particulars { deck_height_m, racking_limit_kn, corner_pull_limit_kn, .. } = particulars
  own = bay("2", "{deck_height_m}", "{racking_limit_kn}", "{corner_pull_limit_kn}")
  bays = [bay("3", "1", "2", "3"), own, bay("1", "4", "5", "6")]
  feeder(
    "{replaces}",
    "{particulars.roll_degrees}",
    "{particulars.roll_radius_m}",
    "{breadth}",
    bays,
  )
}
