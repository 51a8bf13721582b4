// Exact chances, and how people write and read them.
import big { Nat }

// A chance of `yes` in `whole`. It isn't kept in lowest terms, so `==` is stricter than equal
// value.
pub type Chance { pub readonly yes: Nat, pub readonly no: Nat, pub readonly whole: Nat }
  claim @whole.value() > 0
  claim @yes.value() + @no.value() == @whole.value()

// Returns none unless the fraction is from 0 to 1.
pub fn Chance.of(yes: Nat, whole: Nat) -> Chance? {
  claim (result is not none) == (whole.value() > 0 and yes.value() <= whole.value())
  claim if result is some(chance) { chance.yes == yes and chance.whole == whole }

  if whole.is_zero() { return none }
  Chance { yes, no: try whole.checked_sub(yes), whole }
}

// Reads a chance from 0 to 1, written as 12.5%, 0.125 or 1/8.
pub fn Chance.parse(text: Str) -> Chance? {
  (yes, whole) = try parse_fraction(text)
  (try Chance.of(yes, whole)).in_lowest_terms()
}

fn parse_fraction(text: Str) -> (Nat, Nat)? {
  if text.cut('/') is (above, some(below)) {
    return (try Nat.parse_decimal(above.trim()), try Nat.parse_decimal(below.trim()))
  }

  percentage = text.strip_suffix("%") else return parse_decimal(text)
  (yes, whole) = try parse_decimal(percentage.trim())
  (yes, whole.mul(Nat.from_u64(100)))
}

fn parse_decimal(text: Str) -> (Nat, Nat)? {
  (units, after_point) = text.cut('.')
  places = after_point else ""
  (try Nat.parse_decimal("{units}{places}"), Nat.from_u64(10).pow(places.size))
}

fn Chance.in_lowest_terms(self) -> Chance {
  common = @yes.gcd(@whole)
  yes = @yes.div_rem(common) else panic("a divisor of the whole isn't 0")
  whole = @whole.div_rem(common) else panic("a divisor of the whole isn't 0")
  Chance.of(yes.quotient, whole.quotient) else panic("reducing a fraction keeps its value")
}

pub spec fn Chance.is_in_doubt(self) -> Bool { @yes.value() > 0 and @no.value() > 0 }

// Returns -1, 0 or 1 as this is less likely than `other`, exactly as likely or likelier.
pub fn Chance.compare(self, other: Chance) -> Int {
  @yes.mul(other.whole).compare(other.yes.mul(@whole))
}

// How far apart two chances are.
pub fn Chance.distance(self, other: Chance) -> Chance {
  difference = @yes.mul(other.whole).to_integer().sub(other.yes.mul(@whole).to_integer())
  Chance.of(difference.magnitude, @whole.mul(other.whole))
    else panic("two chances are at most 1 apart")
}

// The exact value in lowest terms, such as 3/8. Certainty is 1/1, and impossibility is 0/1.
pub fn Chance.fraction(self) -> Text {
  reduced = @in_lowest_terms()
  "{reduced.yes}/{reduced.whole}"
}

// A chance as it's shown. Rounding never makes one look impossible or certain.
type Rounded = impossible | tiny | hundredths_of_percent(Int) | nearly_certain | certain

fn Chance.rounded(self) -> Rounded {
  claim (result is :impossible) == (@yes.value() == 0)
  claim (result is :certain) == (@no.value() == 0)
  claim if result is :hundredths_of_percent(shown) {
    0 < shown < 10_000
      and -@whole.value() < 2 * (shown * @whole.value() - 10_000 * @yes.value()) <= @whole.value()
  }

  claim if result is :tiny { 10_000 * @yes.value() < @whole.value() }
  claim if result is :nearly_certain { 10_000 * @no.value() < @whole.value() }

  if @yes.is_zero() { return :impossible }
  if @no.is_zero() { return :certain }
  scaled = @yes.to_integer().mul_int(10_000)
  nearest = scaled.div_rounded(@whole.to_integer(), :half_up) else panic("the whole isn't 0")
  match nearest.to_int() else panic("a chance is at most 1") {
    0 => :tiny
    10_000 => :nearly_certain
    hundredths => :hundredths_of_percent(hundredths)
  }
}

pub fn Chance.percent(self) -> Text {
  match @rounded() {
    :impossible => "0%"
    :tiny => "<0.01%"
    :hundredths_of_percent(shown) => "{shown / 100}.{(shown % 100).zero_pad(2)}%"
    :nearly_certain => ">99.99%"
    :certain => "100%"
  }
}
