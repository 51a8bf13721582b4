fn is_same_name(declared: Text, typed: Str) -> Bool { Names.of([declared]).find(typed) == 0 }

// Turkish and Azerbaijani pair i with İ and ı with I, and other languages pair i with I.
fn turkish_upper(name: Str) -> Text { unicode.upper(name.replace("i", "İ")) }
fn turkish_lower(name: Str) -> Text { unicode.lower(name.replace("İ", "i").replace("I", "ı")) }

test "every letter matches itself in any case, however its accents are typed" {
  for letter in unicode.case_pairs() {
    name = "{Char.of(u32(letter)) else panic("it's a character")}"
    cases = [unicode.upper(name), unicode.lower(name), turkish_upper(name), turkish_lower(name)]
    for other in cases {
      expect is_same_name(name, other) and is_same_name(name, unicode.nfd(other))
    }
  }
}

// Spellings are of one letter just if they have the same `letter`.
table Spelling    | text: Str  | letter: Str {
  small_i         | "i"        | "i"
  capital_i       | "I"        | "i"
  dotless_i       | "ı"        | "i"
  dotted_i        | "İ"        | "i"
  dotted_in_two   | "I\u{307}" | "i"
  dotted_lowered  | "i\u{307}" | "i"
  acute_i         | "í"        | "í"
  acute_dotless_i | "ı\u{301}" | "í"
  acute_dotted_i  | "İ\u{301}" | "í"
  hooked_i        | "į"        | "į"
  hooked_dotted_i | "İ\u{328}" | "į"
  z               | "z"        | "z"
  dotted_z        | "Ż"        | "ż"
  dotted_z_in_two | "z\u{307}" | "ż"
}

test "i, I, ı and İ are one letter, and every other dot and accent still counts" {
  (first, second) = (each(Spelling.all), each(Spelling.all))
  for other_first in Spelling.all {
    for other_second in Spelling.all {
      expect is_same_name(first.text + second.text, other_first.text + other_second.text)
        == (first.letter == other_first.letter and second.letter == other_second.letter)
    }
  }
}
