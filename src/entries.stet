// The layout that model files and results files share: one `subject: value` on each line.
import unicode

pub data Entry { line_number: Int, subject: Text, value: Text }

// Something wrong in a file. It has no line if it's about the file as a whole.
pub data Mistake { line_number: Int?, message: Text }

pub fn Entry.mistake(self, message: Str) -> Mistake {
  Mistake { line_number: @line_number, message }
}

// Leaves out blank lines and comments. A # begins a comment at the start of a line or after the
// colon, so a name such as "mixer #2" is kept whole.
pub fn parse(text: Str) -> List<Entry> {
  var entries = List<Entry>()
  for index, raw_line in text.lines() {
    line_number = index + 1

    // A byte-order mark can't be seen, so it mustn't be part of a name, even in mid-file.
    line = unicode.trim(raw_line.replace("\u{feff}", " ")).replace("\t", " ")

    // This comes before comments are dropped, since a lone CR could hide a line inside one.
    if line.chars.any(c => c.is_unsafe_to_print()) {
      fail Mistake { line_number, message: "this line has a control character" }
    }

    if line.is_empty() or line.starts_with("#") { continue }

    (subject, some(rest)) = line.cut(':')
      else fail Mistake { line_number, message: "expected a colon, as in \"NAME: VALUE\"" }
    (value, _) = rest.cut('#')
    entries.push(Entry {
      line_number,
      subject: single_spaced(subject),
      value: single_spaced(value),
    })
  }

  entries
}

fn single_spaced(text: Str) -> Text { unicode.words(text).join(" ") }

test "comments, blank lines, extra spaces, CR LF and a byte-order mark are ignored" {
  expect parse("\u{feff}# Tuesday\r\n\r\n  mixer \t #2 :  positive # at 6:00\r\n")
    == [Entry { line_number: 3, subject: "mixer #2", value: "positive" }]
}

test "a line that can't be read is refused" {
  expect parse("a: b\nmixer positive") fails Mistake { line_number: some(2), .. }
  expect parse("mixer\u{1b}[2J: positive") fails Mistake { line_number: some(1), .. }
  expect parse("# Tuesday\rmixer: positive\r") fails Mistake { line_number: some(1), .. }
}
