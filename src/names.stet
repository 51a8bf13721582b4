// How a name that someone typed is matched with one that was declared.
import unicode

// The names of one kind of thing, in the order in which they were declared. Only their keys are
// kept, since a long file looks each one up many times.
pub type Names { keys: List<Text> }

pub fn Names.of(declared: [Text]) -> Names { Names { keys: declared.map(name => name_key(name)) } }

// The position of the name that this one matches.
pub fn Names.find(self, name: Str) -> Size? { @keys.find(name_key(name)) }

// Returns false if the name matches one that's there already.
pub fn Names.add(edit self, name: Str) -> Bool {
  key = name_key(name)
  if @keys.has(key) { return false }
  @keys.push(key)
  true
}

// A name as it's compared: without its case, or any invisible characters that were pasted with it.
// Those stay in the name that's printed, since some scripts need them. A byte-order mark counts as
// a space, as it does anywhere in a file.
pub fn name_key(name: Str) -> Text {
  spaced = name.replace("\u{feff}", " ")
  visible = unicode.split_where(spaced, c => unicode.is_default_ignorable(c)).join("")
  with_one_i(unicode.name_key(unicode.words(visible).join(" ")))
}

// Turkish pairs i with İ and ı with I, where other languages pair i with I, so all four count as i.
// In a key, I is already i, and İ is an i with a dot above it, which other accents may come before.
fn with_one_i(take key: Text) -> Text {
  if key.is_ascii() { return key }
  var plain = "", letter = ' '
  for c in unicode.nfd(key).replace("ı", "i").chars {
    if unicode.category(c) is not :nonspacing_mark { letter = c }
    if letter != 'i' or c != '\u{307}' { plain.push_char(c) }
  }

  plain
}
