// Plain fractions for the slow model of a plant, so that it shares no arithmetic with the program.
import big { Nat }

// It's always in lowest terms, so `==` compares values.
pub type Ratio { above: Nat, below: Nat }

pub fn Ratio.new(above: Int, below: Int) -> Ratio {
  reduced(Nat.from_u64(u64(above)), Nat.from_u64(u64(below)))
}

fn quotient(number: Nat, divisor: Nat) -> Nat {
  (number.div_rem(divisor) else panic("a ratio isn't over 0")).quotient
}

fn reduced(above: Nat, below: Nat) -> Ratio {
  common = above.gcd(below)
  Ratio { above: quotient(above, common), below: quotient(below, common) }
}

pub fn Ratio.is_zero(self) -> Bool { @above.is_zero() }

pub fn Ratio.times(self, other: Ratio) -> Ratio {
  reduced(@above.mul(other.above), @below.mul(other.below))
}

pub fn Ratio.over(self, other: Ratio) -> Ratio {
  reduced(@above.mul(other.below), @below.mul(other.above))
}

pub fn Ratio.plus(self, other: Ratio) -> Ratio {
  reduced(@above.mul(other.below).add(other.above.mul(@below)), @below.mul(other.below))
}

pub fn Ratio.distance(self, other: Ratio) -> Ratio {
  difference = @above.mul(other.below).to_integer().sub(other.above.mul(@below).to_integer())
  reduced(difference.magnitude, @below.mul(other.below))
}

pub fn Ratio.complement(self) -> Ratio { @distance(Ratio(1, 1)) }

pub fn Ratio.exceeds(self, other: Ratio) -> Bool {
  @above.mul(other.below).compare(other.above.mul(@below)) > 0
}

pub fn total(parts: [Ratio]) -> Ratio {
  var sum = Ratio(0, 1)
  for part in parts { sum = sum.plus(part) }
  sum
}

pub fn Ratio.to_float(self) -> F64 {
  @above.to_integer().divide_to_float(@below.to_integer()) else panic("it's at most 1")
}

pub fn Ratio.fraction(self) -> Text { "{@above}/{@below}" }

pub fn Ratio.percent(self) -> Text {
  if @is_zero() { return "0%" }
  if self == Ratio(1, 1) { return "100%" }
  if Ratio(1, 20_000).exceeds(self) { return "<0.01%" }
  if not Ratio(19_999, 20_000).exceeds(self) { return ">99.99%" }
  raised = @times(Ratio(10_000, 1)).plus(Ratio(1, 2))
  digits = quotient(raised.above, raised.below).decimal().pad_start(3, '0')
  "{digits[..digits.size - 2]}.{digits[digits.size - 2..]}%"
}
