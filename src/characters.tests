// Whole classes of Unicode characters, for the tests that try every one.
import unicode

// `bounds` has the first and the last code of each range, in turn.
fn in_ranges(bounds: [Int]) -> List<Char> {
  var found = List<Char>()
  for range in bounds.chunks(2) {
    for code in range[0]..=range[1] {
      found.push(Char.of(u32(code)) else panic("it's a character"))
    }
  }

  found
}

pub fn digits_of_every_script() -> List<Char> {
  in_ranges(unicode.category_ranges("Nd") else panic("it's a category"))
}

// Every character that Unicode calls invisible, apart from the byte-order mark, which is a space
// here, and the marks of direction, which are refused wherever they are.
pub fn invisible_characters() -> List<Char> {
  bounds = unicode.property_ranges("Default_Ignorable_Code_Point") else panic("it's a property")
  in_ranges(bounds).filter(c => c != '\u{feff}' and not c.is_unsafe_to_print())
}
