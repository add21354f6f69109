// Reads a request's body, in which any figure may be sent in quotes.
//
// The JSON library reads a quoted Decimal only if it has no exponent. So if a body is refused, the
// quotes are taken off its figures, and the server's own reader judges it again.
import json { Json }
import server/http { Input, Request }

// A handler's input, in place of a plain T.
pub data Figures<T> { value: T }

pub Figures<T: Input + Json + Owned> is Input {
  source = :body
  fn read(request: Request, name: Str) -> Figures<T> {
    // An input can read itself only by the opt-out `any_sent`, under which nothing checks the names
    // that it reads against the route. That's safe here, since it reads only the body. It's needed
    // so that the server's own reader judges the body both times. `json.decode_strict` would change
    // the refusals' codes, and refuse a bay of 1.0.
    sent = request.any_sent()
    value = sent.read<T>(name) catch refusal {
      var body = sent.read<json.Tree>(name) catch _ { fail refusal }
      unquote(edit body, is_figure: false)
      request.with_body(body.json()).any_sent().read<T>(name)
    }

    Figures { value }
  }
}

// A figure's name ends in its unit. That tells it from a whole number such as `bay`, which may not
// be quoted, and from a vessel's name, which may look like a number.
//
// If you add a field with another unit, list that here, or the field will refuse a quoted "1e1".
const units: List<Text> = ["_t", "_m", "_kn", "_degrees"]

// allow(may-not-terminate): it walks a tree, which the server reads to a depth of 100 at most
fn unquote(edit value: json.Tree, is_figure: Bool) {
  match edit value {
    :text(quoted) => if is_figure and json.Number.of(quoted) is some(bare) { value = :number(bare) }
    :list(items) => for edit item in items { unquote(edit item, is_figure) }
    :object(fields) => fields.edit_each((name, member) => {
      unquote(edit member, units.any(unit => name.ends_with(unit)))
    })
    else => {}
  }
}
