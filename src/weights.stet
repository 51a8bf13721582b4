// Works out one combination's weight, as formulas.stet defines it.
import big { Nat }
import ./combination { Combination, includes }
import ./evidence { Finding }
import ./formulas { fit_of_all, prior_of, weight_of }
import ./model { Sources }

pub fn prior_weight(sources: Sources, present: Combination) -> Nat {
  claim result.value() == prior_of(sources, sources.size, present)

  var product = Nat.from_u64(1)
  for at, source in sources {
    product = product.mul(if includes(present, at) { source.prior.yes } else { source.prior.no })
  }

  product
}

pub fn weight(sources: Sources, findings: [Finding], present: Combination) -> Nat {
  claim result.value() == weight_of(sources, findings, present)

  prior_weight(sources, present).mul(likelihood(findings, present))
}

// It multiplies half by half, since long numbers are quickest to multiply by others as long.
pub fn likelihood(findings: [Finding], present: Combination) -> Nat {
  claim result.value() == fit_of_all(findings, present)

  if findings.is_empty() { return Nat.from_u64(1) }
  if findings.size == 1 { return findings[0].likelihood(present) }
  half = findings.size / 2
  proof formulas.fits_multiply(findings[..half], findings[half..], present)
  likelihood(findings[..half], present).mul(likelihood(findings[half..], present))
}

// These two only choose the quicker way to leave out a finding, and can't change an answer. They
// come from timing whole reports on a dozen sources, both ways. With two to four findings,
// multiplying the others overtakes dividing at weights of 1,000 to 4,000 bits, and is two or three
// times as quick at 65,000. With five to eight, it takes 16,000 bits or more to catch up.
const few_findings = 4
const long_weight_bits = 2048

// A combination's weight without the finding at this position, given its weight with them all.
pub fn weight_without_one(
  sources: Sources,
  findings: [Finding],
  at: Size,
  present: Combination,
  with_all: Nat,
) -> Nat {
  proved require at < findings.size and with_all.value() == weight_of(sources, findings, present)

  claim result.value() == weight_of(sources, findings.without(at), present)

  // Dividing is quicker than multiplying the others, unless they're few and long. It fails for 0.
  are_few_and_long = findings.size <= few_findings and with_all.bit_length() > long_weight_bits
  if not are_few_and_long and with_all.div_rem(findings[at].likelihood(present)) is some(division) {
    proof formulas.one_fit_divides_out(sources, findings, at, present)
    return division.quotient
  }

  proof formulas.fits_multiply(findings[..at], findings[at + 1..], present)
  weight(sources, findings[..at], present).mul(likelihood(findings[at + 1..], present))
}
