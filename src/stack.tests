import ./bodies

fn key_text_of(weights: Str, row: Str, gm: Str) -> Text {
  json.decode<Key>(bodies.query(weights, row, "5.2", gm)).key_text()
}

// If this text changes, the answers that are already filed won't be found again.
test "a key's text has every field in full" {
  expect key_text_of("[20,8.5]", "-5", "1.5")
    == `{"tier_weights_t":[20.000,8.500],"row_offset_m":5.000,"stack_height_m":5.200,`
      + `"metacentric_height_m":1.50000000000000000}`
}

test "the way that a number is written doesn't change the key" {
  expect key_text_of("[20,8.5]", "0", "1.5") == key_text_of("[2e1,8.50000]", "-0.0", "15e-1")
}

test "the same weights in another order have another key" {
  expect key_text_of("[20,8]", "5", "1.5") != key_text_of("[8,20]", "5", "1.5")
}

test "metacentric heights that are the same double have different keys" {
  expect key_text_of("[20]", "5", "1.5") != key_text_of("[20]", "5", "1.50000000000000001")
}

test "a key's text ends with its particulars, even if they equal the assumed ones" {
  plain = key_text_of("[20]", "5", "1.5")
  expect Key { ..json.decode<Key>(plain), particulars: assumed }.key_text()
    == plain.trim_suffix("}")
      + `,"particulars":{"roll_degrees":22.000,"roll_radius_m":15.600,"deck_height_m":12.000,`
      + `"racking_limit_kn":150.000,"corner_pull_limit_kn":250.000}}`
}
