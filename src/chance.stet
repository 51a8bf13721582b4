// Exact chances, and how people write and read them.
import big { Nat }

// A chance of `yes` in `whole`. It isn't kept in lowest terms, so `==` is stricter than equal
// value.
pub type Chance { pub readonly yes: Nat, pub readonly no: Nat, pub readonly whole: Nat }
  claim @whole.value() > 0
  claim @yes.value() + @no.value() == @whole.value()

// Returns none unless the fraction is from 0 to 1.
pub fn Chance.of(yes: Nat, whole: Nat) -> Chance? {
  claim (result is not none) == (whole.value() > 0 and yes.value() <= whole.value())
  claim if result is some(chance) { chance.yes == yes and chance.whole == whole }

  if whole.is_zero() { return none }
  Chance { yes, no: try whole.checked_sub(yes), whole }
}

// Reads a chance from 0 to 1, written as 12.5%, 0.125 or 1/8.
pub fn Chance.parse(text: Str) -> Chance? {
  (yes, whole) = try parse_fraction(text)
  (try Chance.of(yes, whole)).in_lowest_terms()
}

fn parse_fraction(text: Str) -> (Nat, Nat)? {
  if text.cut('/') is (above, some(below)) {
    return (try Nat.parse_decimal(above.trim()), try Nat.parse_decimal(below.trim()))
  }

  percentage = text.strip_suffix("%") else return parse_decimal(text)
  (yes, whole) = try parse_decimal(percentage.trim())
  (yes, whole.mul(Nat.from_u64(100)))
}

fn parse_decimal(text: Str) -> (Nat, Nat)? {
  (units, after_point) = text.cut('.')
  places = after_point else ""
  (try Nat.parse_decimal("{units}{places}"), Nat.from_u64(10).pow(places.size))
}

fn Chance.in_lowest_terms(self) -> Chance {
  claim result.equals(self)

  common = @yes.gcd(@whole)
  Chance.of(divide_exactly(@yes, common), divide_exactly(@whole, common))
    else panic("reducing a fraction keeps its value")
}

// The library's gcd isn't proved, so this checks that what it returned is a divisor.
fn divide_exactly(number: Nat, divisor: Nat) -> Nat {
  claim result.value() * divisor.value() == number.value() and divisor.value() > 0

  division = number.div_rem(divisor) else panic("a divisor of the whole isn't 0")
  if not division.remainder.is_zero() { panic("a common divisor leaves no remainder") }
  division.quotient
}

pub spec fn Chance.is_in_doubt(self) -> Bool { @yes.value() > 0 and @no.value() > 0 }

pub spec fn Chance.equals(self, other: Chance) -> Bool {
  @yes.value() * other.whole.value() == other.yes.value() * @whole.value()
}

pub spec fn Chance.exceeds(self, other: Chance) -> Bool {
  @yes.value() * other.whole.value() > other.yes.value() * @whole.value()
}

// Returns -1, 0 or 1 as this is less likely than `other`, exactly as likely or likelier.
pub fn Chance.compare(self, other: Chance) -> Int {
  claim result == if @exceeds(other) { 1 } else if @equals(other) { 0 } else { -1 }

  @yes.mul(other.whole).compare(other.yes.mul(@whole))
}

// Chances fall on one line, whatever their wholes are, so `compare` can sort them.
pub proof fn chances_are_ordered(high: Chance, other: Chance, low: Chance) {
  claim if high.exceeds(low) { high.exceeds(other) or other.exceeds(low) }
}

// How far apart two chances are.
pub fn Chance.distance(self, other: Chance) -> Chance {
  spec ahead = @yes.value() * other.whole.value() - other.yes.value() * @whole.value()
  claim result.yes.value() == max(ahead, -ahead)
  claim result.whole.value() == @whole.value() * other.whole.value()

  difference = @yes.mul(other.whole).to_integer().sub(other.yes.mul(@whole).to_integer())
  Chance.of(difference.magnitude, @whole.mul(other.whole))
    else panic("two chances are at most 1 apart")
}

// The exact value in lowest terms, such as 3/8. Certainty is 1/1, and impossibility is 0/1.
pub fn Chance.fraction(self) -> Text {
  claim any written: Chance {
    written.equals(self)
      and result == decimal(written.yes.value()) + "/" + decimal(written.whole.value())
  }

  reduced = @in_lowest_terms()
  "{reduced.yes.decimal()}/{reduced.whole.decimal()}"
}

// A chance as it's shown. Rounding never makes one look impossible or certain.
type Rounded = impossible | tiny | hundredths_of_percent(Int) | nearly_certain | certain

fn Chance.rounded(self) -> Rounded {
  claim (result is :impossible) == (@yes.value() == 0)
  claim (result is :certain) == (@no.value() == 0)
  claim if result is :hundredths_of_percent(shown) {
    0 < shown < 10_000
      and -@whole.value() < 2 * (shown * @whole.value() - 10_000 * @yes.value()) <= @whole.value()
  }

  claim if result is :tiny { 10_000 * @yes.value() < @whole.value() }
  claim if result is :nearly_certain { 10_000 * @no.value() < @whole.value() }

  if @yes.is_zero() { return :impossible }
  if @no.is_zero() { return :certain }
  scaled = @yes.to_integer().mul_int(10_000)
  nearest = scaled.div_rounded(@whole.to_integer(), :half_up) else panic("the whole isn't 0")
  match nearest.to_int() else panic("a chance is at most 1") {
    0 => :tiny
    10_000 => :nearly_certain
    hundredths => :hundredths_of_percent(hundredths)
  }
}

// The nearest whole number of hundredths of a percent, with a half going up.
spec fn Chance.nearest_hundredths(self) -> Int {
  (20_000 * @yes.value() + @whole.value()) / (2 * @whole.value())
}

pub fn Chance.percent(self) -> Text {
  spec nearest = @nearest_hundredths()
  claim (result == "0%") == (@yes.value() == 0)
  claim (result == "100%") == (@no.value() == 0)
  claim if @is_in_doubt() {
    result == match nearest {
      0 => "<0.01%".bytes
      10_000 => ">99.99%".bytes
      else => decimal(nearest / 100) + "." + zero_padded(nearest % 100, 2) + "%"
    }
  }

  match @rounded() {
    :impossible => "0%"
    :tiny => "<0.01%"
    :hundredths_of_percent(shown) => "{shown / 100}.{(shown % 100).zero_pad(2)}%"
    :nearly_certain => ">99.99%"
    :certain => "100%"
  }
}
