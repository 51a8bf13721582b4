import big
import ./small_world { World, fraction, weight_with }

// How far a source's chance is apart in two of the model's tables, as a part and a whole.
fn gap(one: [Int], other: [Int], source: Int) -> (Nat, Nat) {
  crossed =
    i128(weight_with(one, source)) * other.sum() - i128(weight_with(other, source)) * one.sum()
  whole = i128(one.sum()) * other.sum()
  (big.Integer.from_i128(crossed).magnitude, big.Integer.from_i128(whole).magnitude)
}

test "each point's moves match the slow model, and the furthest comes first" (world: World) {
  sources = world.model().sources
  findings = world.findings()
  found = odds.weigh(sources, findings) else return
  ranked = rank(sources, findings, found)
  expect ranked.map(one => one.finding).sorted() == List.filled_by(findings.size, at => at)

  prior = world.joint([])
  now = world.joint(world.taken)
  for at, one in ranked {
    label = world.model().label(findings[one.finding].site)
    alone = world.joint(world.taken.filter(swab => world.label(swab) == label))
    without = world.joint(world.taken.filter(swab => world.label(swab) != label))
    shown = [one.if_first.before, one.if_first.after, one.if_last.before, one.if_last.after]
    expect shown.map(share => share.fraction()) == [prior, alone, without, now].map(
      joint => fraction(weight_with(joint, one.source), joint.sum())
    )

    // These are -1, 0 or 1, as a source's larger move is below, at or above the one that's
    // reported.
    versus_reported = List.filled_by(3, source => {
      signs = [gap(prior, alone, source), gap(without, now, source)].map(
        ((part, whole)) => part.mul(one.furthest.whole).compare(one.furthest.yes.mul(whole))
      )
      max(signs[0], signs[1])
    })

    expect not versus_reported.has(1)
    expect versus_reported.find(0) == one.source
    if at > 0 { expect ranked[at - 1].furthest.compare(one.furthest) >= 0 }
  }
}
