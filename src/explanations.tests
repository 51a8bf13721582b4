import ./small_world { World, fraction }

type Limit = Int where 1 <= it <= 9

test "the ranking matches the slow model" (world: World, limit: Limit) {
  sources = world.model().sources
  found = odds.weigh(sources, world.findings()) else return
  ranking = rank(sources, world.findings(), found, limit)

  joint = world.joint(world.taken)
  possible = List
    .filled_by(8, present => present)
    .filter(present => joint[present] > 0)
    .sorted_by(present => (-joint[present], present))
  shown = possible.first_items(limit)
  left_out = possible[shown.size..]
  expect ranking.best.map(one => (Int(one.present), one.chance.fraction()))
    == shown.map(present => (present, fraction(joint[present], joint.sum())))
  expect ranking.others == left_out.size
  expect ranking.others_tied
    == left_out.count(present => joint[present] == joint[shown[shown.size - 1]])
  expect ranking.chance_of_others.fraction()
    == fraction(left_out.sum(present => joint[present]), joint.sum())
}
