// The ways that a figure may be written, bare or in quotes.
import json
import server/scenarios
import ../bodies { Fields, bay, feeder, gannet, heavy_stack, made_tall_enough, query, query_about }
import ../main { with_server }
import ../stack { Key }
import ../vessel { Filing }
import ./planner { ask, ask_in, expect_refusal, file }

with scenarios

test "a query's figures may have exponents in quotes, with the same ranges and places" {
  with_server(() => {
    own = ask(heavy_stack())
    expect ask(query(`["2.4e1",24,"240E-1"]`, `"1E+1"`, `"78e-1"`, `"1.5E0"`)).body == own.body
    for row in ["1e3", "1e-4", "1e", "e1", " 1e1", "1e1 ", "+1e1", "01e1", "1e1,2", ""] {
      expect_refusal(ask(query(row: json.quote(row))), "row_offset_m")
    }

    finest = ask(query(gm: "0.00000000000000001"))
    expect finest.status() == 200 and ask(query(gm: `"1E-17"`)).body == finest.body
    expect_refusal(ask(query(gm: `"1e-18"`)), "metacentric_height_m")
    expect_refusal(ask(query(weights: `[24,"2e3"]`)), "tier_weights_t[1]")
  })
}

test "a vessel's figures may have exponents in quotes, but its whole numbers can't be quoted" {
  with_server(() => {
    first = file("gannet", gannet())
    again = file("gannet", gannet(roll: `"2.8e1"`, pull: `"2.5E+2"`))
    expect again.int_at("revision") == 1 and again.body == first.body
    expect_refusal(file("gannet", gannet(pull: `"5.1e3"`)), "bays[0].corner_pull_limit_kn")

    for whole in [`"0"`, `"1"`, `"1e0"`] {
      expect_refusal(file("gannet", feeder(whole)), "replaces")
      expect_refusal(file("gannet", feeder("1", bays: [bay(whole)])), "bays[0].bay")
      expect_refusal(ask(heavy_stack([("vessel", `"gannet"`), ("bay", whole)])), "bay")
    }
  })
}

test "the rest of a body is judged in the same way, whether or not a figure is quoted" {
  with_server(() => {
    _ = file("gannet", gannet())
    rests: List<Fields> = [
      [("vessel", `"gannet"`), ("bay", "1.0")],
      [("vessel", `"gannet"`), ("bay", `"1"`)],
      [("vessel", "null")],
      [("wind_m", `"4e1"`)],
    ]

    for rest in rests {
      expect ask(heavy_stack(rest, row: `"1e1"`)).body == ask(heavy_stack(rest, row: "1e1")).body
    }

    expect ask(heavy_stack([("row_offset_m", `"1e1"`)], row: `"1e1"`)).status() == 400
    expect ask(heavy_stack(row: "{"[".repeat(20_000)}{"]".repeat(20_000)}")).status() == 400
  })
}

test "a vessel's name may look like a number" {
  with_server(() => {
    _ = file("1e1", feeder())
    _ = file("10", feeder(roll: "20"))
    expect ask_in("1e1", 2, row: `"1e1"`).json_at("key.particulars.roll_degrees") == "28.000"
    expect ask_in("10", 2, row: `"1e1"`).json_at("key.particulars.roll_degrees") == "20.000"
  })
}

// How to write a figure. Its point is moved by `shift` places, and an exponent makes up for that.
data Spelling { shift: Shift, is_capital: Bool, has_plus: Bool, padding: Padding }
type Shift = Int where -40 <= it <= 40
type Padding = Int where 0 <= it <= 5

fn Spelling.of(self, figure: Str) -> Text {
  (whole, fraction) = figure.trim_prefix("-").cut('.')
  zeros = "0".repeat(@shift.abs() + 1)
  digits = "{zeros}{whole}{fraction else ""}{zeros}"
  point = zeros.size + whole.size - @shift
  first = min(digits.skip(0, "0"), point - 1)
  sign = if figure.starts_with("-") { "-" } else { "" }
  letter = if @is_capital { "E" } else { "e" }
  exponent_sign = if @shift < 0 { "-" } else if @has_plus { "+" } else { "" }
  exponent = "{letter}{exponent_sign}{"0".repeat(@padding)}{@shift.abs()}"
  "{sign}{digits[first..point]}.{digits[point..]}{exponent}"
}

// Every decimal in `body` is written in that way, whichever field it's in. A decimal is a number
// that has a point, as `json.encode` always gives it.
fn Spelling.applied_to(self, body: Str, is_quoted: Bool) -> Text {
  quote = if is_quoted { `"` } else { "" }
  var respelled = "", at = 0
  while at < body.size {
    end = max(body.skip(at, figure_chars), at + 1)
    piece = body[at..end]
    respelled.add(if piece.has('.') { "{quote}{@of(piece)}{quote}" } else { piece })
    at = end
  }

  respelled
}

const figure_chars = ascii_set("-.0123456789")

test "however a query's figures are written, bare or in quotes, it gets the same reply" (
  sent: Key,
  spelling: Spelling,
) {
  with_server(() => {
    body = query_about(made_tall_enough(sent))
    plain = ask(body)
    expect plain.status() == 200
    for is_quoted in [false, true] {
      expect ask(spelling.applied_to(body, is_quoted)).body == plain.body
    }
  })
}

test "however a vessel's figures are written, bare or in quotes, it gets the same reply" (
  sent: Filing,
  spelling: Spelling,
) {
  with_server(() => {
    body = json.encode(Filing { ..sent, replaces: 0 })
    plain = file("skua", body)
    expect plain.status() == 200
    for is_quoted in [false, true] {
      expect file("skua", spelling.applied_to(body, is_quoted)).body == plain.body
    }
  })
}
