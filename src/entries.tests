import ./characters { digits_of_every_script }
import ./model_file
import ./swabs

// These have every kind of line that the two files can have.
const every_model_line = """
  allergen: Yellow
  test strip: false positive 1%, false negative 5%
  round: run
  round: Mon 06:00
  point mixer #2: strip
  source rework bin: 10%
    reaches mixer #2: 80%
    off in: run
    off from: Mon 06:00
  """

const every_result_line = """
  mixer #2: positive in run
  mixer #2: negative in Mon 06:00
  mixer #2: untested in run
  mixer #2: untested
  """

// Adds an ending to each of those lines in turn. The line has to be refused for its #, or else the
// files have to say just what they did.
fn check_ending(ending: Str, is_refused: Bool) {
  model = model_file.parse(every_model_line)
  for text in [every_model_line, every_result_line] {
    lines = text.lines().map(line => "{line}")
    for at in 0..lines.size {
      var changed = copy lines
      changed[at] += ending
      is_same = (if text == every_model_line {
        model_file.parse(changed.join("\n")) == model
      } else {
        swabs.parse(changed.join("\n"), model) == swabs.parse(text, model)
      }) catch mistake {
        expect is_refused and mistake.line_number == some(at + 1)
        expect mistake.message.ends_with("a space after the # makes it a comment")
        continue
      }

      expect is_same and not is_refused
    }
  }
}

test "no value loses a number in any script, and a space after the # makes that a comment" {
  for digit in digits_of_every_script() {
    check_ending(" #{digit}", is_refused: true)
    check_ending(" # {digit}", is_refused: false)
  }
}

table Piece        | text: Str  | as_seen: Str {
  hash             | "#"        | "#"
  digit            | "2"        | "2"
  letter           | "A"        | "A"
  colon            | ":"        | ":"
  space            | " "        | " "
  byte_order_mark  | "\u{feff}" | " "
  zero_width_space | "\u{200b}" | ""
}

test "whatever follows a value's first #, it's refused just if it's seen to begin with a digit" {
  pieces = [each(Piece.all), each(Piece.all), each(Piece.all)]
  check_ending(
    "{each("", " ")}#{pieces.map(piece => piece.text).join("")}",
    is_refused: pieces.map(piece => piece.as_seen).join("").starts_with("2"),
  )
}
