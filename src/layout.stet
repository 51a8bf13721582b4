// The shapes of the report's text. Each function's result ends with a newline.
import unicode { Align }
import unicode/wrapping

const page_width = 80.0

pub type RowCount = Int where it >= 1, "has to be 1 or more"

pub fn heading(title: Str) -> Text { "\n{title}\n" }

// Wraps the text afresh, whatever line breaks it has.
pub fn paragraph(text: Str) -> Text {
  one_line = text.replace("\n", " ")
  rows = wrapping.at_spaces(one_line, page_width - 2.0, word => F64(word.char_count()))
  indented(rows.join("\n"))
}

pub fn columns(rows: [List<Text>], alignments: [Align]) -> Text {
  indented(unicode.format_table(rows, alignments))
}

fn indented(text: Str) -> Text { text.lines().map(line => "  {line}\n").join("") }
