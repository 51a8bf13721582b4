// The layout that model files and results files share: one `subject: value` on each line.
import unicode

pub data Entry { line_number: Int, subject: Text, value: Text }

// A line that begins with #. `text` is all that follows that.
pub data Comment { line_number: Int, text: Text }

// An entry that's `cut_short` has to be refused in its turn, after any mistakes above it.
pub type Line = entry(Entry) | comment(Comment) | cut_short(Mistake)

// Something wrong in a file. It has no line if it's about the file as a whole.
pub data Mistake { line_number: Int?, message: Text }

pub fn Entry.mistake(self, message: Str) -> Mistake {
  Mistake { line_number: @line_number, message }
}

const cut_short_advice =
  "a # and a digit would cut this short; a space after the # makes it a comment"

// Leaves out blank lines. A # begins a comment at the start of a line or after the colon, so a name
// such as "mixer #2" is kept whole. A comment after the colon is dropped, unless it's likelier to
// be the end of a name, as in "round: run #2".
pub fn parse(text: Str) -> List<Line> {
  var lines = List<Line>()
  for index, raw_line in text.lines() {
    line_number = index + 1

    // A byte-order mark can't be seen, so it mustn't be part of a name, even in mid-file.
    line = unicode.trim(raw_line.replace("\u{feff}", " ")).replace("\t", " ")

    // This goes for comments too, since a lone CR could hide a line inside one.
    if line.chars.any(c => c.is_unsafe_to_print()) {
      fail Mistake { line_number, message: "this line has a control character" }
    }

    if line.strip_prefix("#") is some(rest) {
      lines.push(:comment(Comment { line_number, text: rest }))
    } else if not line.is_empty() {
      entry = parse_entry(line, line_number)
        else fail Mistake { line_number, message: "expected a colon, as in \"NAME: VALUE\"" }
      lines.push(
        if has_numbered_value(line) {
          :cut_short(entry.mistake(cut_short_advice))
        } else {
          :entry(entry)
        }
      )
    }
  }

  lines
}

fn parse_entry(line: Str, line_number: Int) -> Entry? {
  (subject, rest) = line.cut(':')
  (value, _) = (try rest).cut('#')
  Entry { line_number, subject: single_spaced(subject), value: single_spaced(value) }
}

// Whether the first # after the colon is followed by a digit, with nothing to see between them.
fn has_numbered_value(line: Str) -> Bool {
  (_, some(rest)) = line.cut(':') else return false
  (_, some(comment)) = rest.cut('#') else return false
  comment.chars.first_where(c => not unicode.is_default_ignorable(c)) is some(first)
    and unicode.is_digit(first)
}

// The entry that the line would be without its leading #s and spaces.
pub fn Comment.uncommented(self) -> Entry? {
  line = single_spaced(@text)
  parse_entry(line[line.bytes.skip(0, ascii_set("# "))..], @line_number)
}

fn single_spaced(text: Str) -> Text { unicode.words(text).join(" ") }

test "comments are set apart, and blank lines, extra spaces, CR LF and a byte-order mark ignored" {
  expect parse("\u{feff}# Tuesday\r\n\r\n  mixer \t #2 :  positive # at 6:00\r\n") == [
    :comment(Comment { line_number: 1, text: " Tuesday" }),
    :entry(Entry { line_number: 3, subject: "mixer #2", value: "positive" }),
  ]
}

test "a line that can't be read is refused" {
  expect parse("a: b\nmixer positive") fails Mistake { line_number: some(2), .. }
  expect parse("mixer\u{1b}[2J: positive") fails Mistake { line_number: some(1), .. }
  expect parse("# Tuesday\rmixer: positive\r") fails Mistake { line_number: some(1), .. }
}
