fn chance(text: Str) -> Chance { Chance.parse(text) else panic("not a chance: {text}") }

test "a chance is a percentage, a decimal or a fraction" {
  expect chance(each("12.5%", "12.50 %", "0.125", ".125", "1/8", "2 / 16")).fraction() == "1/8"
  expect chance(each("0", "0%", "0.00", "0/7")).fraction() == "0/1"
  expect chance(each("1", "100%", "1.0", "7/7")).fraction() == "1/1"
  expect chance("0.0000000000000000000000003").fraction() == "3/10000000000000000000000000"
}

test "a chance that's in another form, or outside 0 to 1, is refused" {
  expect Chance.parse(each("20", "100.01%", "9/8", "-0.1", "+0.1", "0/0", "1/0")) is none
  expect Chance.parse(each("", ".", "%", "/", "0,5", "0.1.2", "1e-3", "1/2%", "5%%", "low")) is none
}

test "a percentage is rounded to two places, with a half going up" {
  expect chance("1/3").percent() == "33.33%"
  expect chance("2/3").percent() == "66.67%"
  expect chance("1.005%").percent() == "1.01%"
  expect chance("0.005%").percent() == "0.01%"
  expect chance("99.994%").percent() == "99.99%"
}

test "only exact 0 and 1 are shown as 0% and 100%" {
  expect chance("0").percent() == "0%"
  expect chance("0.0049%").percent() == "<0.01%"
  expect chance("99.995%").percent() == ">99.99%"
  expect chance("1").percent() == "100%"
}

test "a printed fraction reads back as the same value" (yes: u32, no: u32) {
  whole = Nat.from_u64(u64(yes) + u64(no))
  original = Chance.of(Nat.from_u64(yes), whole) else return
  again = chance(original.fraction())
  expect again.yes.mul(original.whole) == original.yes.mul(again.whole)
}

// Euclid's method, since the library's faster one isn't proved.
fn share_a_factor(one: Nat, other: Nat) -> Bool {
  var a = one, b = other
  while a.div_rem(b) is some(division) {
    a = b
    b = division.remainder
  }

  a != Nat.from_u64(1)
}

test "a printed fraction is in lowest terms, however long" (yes: [u64], no: [u64], factor: [u64]) {
  common = Nat.from_limbs(factor).add(Nat.from_u64(1))
  part = Nat.from_limbs(yes).mul(common)
  original = Chance.of(part, part.add(Nat.from_limbs(no).mul(common))) else return
  printed = original.fraction()
  terms = printed.split('/')
    .map(digits => Nat.parse_decimal(digits, digits.size) else panic("it's a number"))
  expect not share_a_factor(terms[0], terms[1])
}

type Millionths = Int where 0 <= it <= 2_000_000

test "every way of writing a chance reads as its value, unless it's above 1" (count: Millionths) {
  parsed = Chance.parse(
    each(
      "{count}/1000000",
      "{count / 1_000_000}.{(count % 1_000_000).zero_pad(6)}",
      "{count / 10_000}.{(count % 10_000).zero_pad(4)}%",
    )
  )
  common = count.gcd(1_000_000)
  expect (parsed is none) == (count > 1_000_000)
  if parsed is some(found) {
    expect "{found.yes}/{found.whole}" == "{count / common}/{1_000_000 / common}"
  }
}
