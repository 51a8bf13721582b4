// The layout that model files and results files share: one `subject: value` on each line.
import unicode

// `remark` is all that follows the first # after the colon, and may be empty.
pub data Entry { line_number: Int, subject: Text, value: Text, remark: Text }

// A line that begins with #. `text` is all that follows that.
pub data Comment { line_number: Int, text: Text }

pub type Line = entry(Entry) | comment(Comment)

// Something wrong in a file. It has no line if it's about the file as a whole.
pub data Mistake { line_number: Int?, message: Text }

pub fn Entry.mistake(self, message: Str) -> Mistake {
  Mistake { line_number: @line_number, message }
}

// Passes each line that isn't blank to `handle`, in order. Of several mistakes, a line that can't
// be read at all is reported first, wherever it is. After that, the one nearest the top is, whether
// it's found here or by `handle`.
pub fn read(text: Str, handle: fn(Line) fails Mistake) {
  for line in split(text) {
    if line is :entry(entry) and entry.is_cut_short() {
      fail entry.mistake(
        "a # and a digit would cut this short; a space after the # makes it a comment"
      )
    }

    handle(line)
  }
}

// Whether its remark is likelier to be the end of a name, as in "round: run #2". That's so if the #
// is followed by a digit, with nothing to see between them.
pub fn Entry.is_cut_short(self) -> Bool {
  @remark.chars.first_where(c => not unicode.is_default_ignorable(c)) is some(first)
    and unicode.is_digit(first)
}

// The lines that `read` goes through, for claims about its callers.
pub spec fn lines_of(text: Str) -> [Line] fails Mistake { split(text) }

fn split(text: Str) -> List<Line> {
  var lines = List<Line>()
  for index, raw_line in text.lines() {
    line_number = index + 1

    // A byte-order mark can't be seen, so it mustn't be part of a name, even in mid-file.
    line = unicode.trim(raw_line.replace("\u{feff}", " ")).replace("\t", " ")

    // This goes for comments too, since a lone CR could hide a line inside one.
    if line.chars.any(c => c.is_unsafe_to_print()) {
      fail Mistake { line_number, message: "this line has a control character" }
    }

    if line.strip_prefix("#") is some(rest) {
      lines.push(:comment(Comment { line_number, text: rest }))
    } else if not line.is_empty() {
      entry = parse_entry(line, line_number)
        else fail Mistake { line_number, message: "expected a colon, as in \"NAME: VALUE\"" }
      lines.push(:entry(entry))
    }
  }

  lines
}

// A # only begins a remark after the colon, so a name such as "mixer #2" is kept whole.
fn parse_entry(line: Str, line_number: Int) -> Entry? {
  (subject, rest) = line.cut(':')
  (value, remark) = (try rest).cut('#')
  Entry {
    line_number,
    subject: single_spaced(subject),
    value: single_spaced(value),
    remark: remark else "",
  }
}

// The entry that the line would be without its leading #s and spaces.
pub fn Comment.uncommented(self) -> Entry? {
  line = single_spaced(@text)
  parse_entry(line[line.bytes.skip(0, ascii_set("# "))..], @line_number)
}

fn single_spaced(text: Str) -> Text { unicode.words(text).join(" ") }

test "comments are set apart, and blank lines, extra spaces, CR LF and a byte-order mark ignored" {
  expect split("\u{feff}# Tuesday\r\n\r\n  mixer \t #2 :  positive # at 6:00\r\n") == [
    :comment(Comment { line_number: 1, text: " Tuesday" }),
    :entry(Entry { line_number: 3, subject: "mixer #2", value: "positive", remark: " at 6:00" }),
  ]
}

test "a line that can't be read is refused" {
  expect split("a: b\nmixer positive") fails Mistake { line_number: some(2), .. }
  expect split("mixer\u{1b}[2J: positive") fails Mistake { line_number: some(1), .. }
  expect split("# Tuesday\rmixer: positive\r") fails Mistake { line_number: some(1), .. }
}
