// Every line that's one wrong key away from a given one: with a key left out, changed or added.
// It leaves out those that begin with #, which are comments.
pub fn of(line: Str) -> List<Text> {
  var mistyped = List<Text>()
  for at in 0..=line.size {
    (before, after) = (line[..at], line[at..])
    rest = line[min(at + 1, line.size)..]
    mistyped.push("{before}{rest}")
    for key in "aZ07 :;#%/.,-".chars {
      mistyped.append(["{before}{key}{rest}", "{before}{key}{after}"])
    }
  }

  mistyped.filter(typo => not typo.trim().starts_with("#"))
}
