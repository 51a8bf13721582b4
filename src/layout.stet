// The shapes of the report's text. Each of these ends with a newline.
import unicode { Align }
import unicode/wrapping

const page_width = 80.0

pub fn heading(title: Str) -> Text { "\n{title}\n" }

pub fn paragraph(text: Str) -> Text {
  indented(wrapping.at_spaces(text, page_width - 2.0, word => F64(word.char_count())).join("\n"))
}

pub fn columns(rows: [List<Text>], alignments: [Align]) -> Text {
  indented(unicode.format_table(rows, alignments))
}

fn indented(text: Str) -> Text { text.lines().map(line => "  {line}\n").join("") }
