import ./model_file
import ./small_world { World }
import ./swabs

test "two results that are each possible can conflict" {
  parsed = model_file.parse("""
    allergen: sesame
    test lab: false positive 0, false negative 0
    point mixer: lab
    point office: lab
    point scale: lab
    source tahini: 1/2
      reaches mixer: 1/2
      reaches scale: 100%
    """)
  results = swabs.parse("scale: negative\noffice: negative\nmixer: positive", parsed)
  conflict = narrow(parsed.sources, evidence.gather(parsed, results))
  expect conflict.map(finding => finding.point.name) == ["mixer", "scale"]
}

fn is_impossible_at(world: World, labels: [Text]) -> Bool {
  world.joint(world.taken.filter(swab => labels.has(world.label(swab)))).sum() == 0
}

test "in the slow model, a conflict is impossible and needs each of its points" (world: World) {
  if world.joint(world.taken).sum() > 0 { return }
  model = world.model()
  labels = narrow(model.sources, world.findings()).map(finding => model.label(finding.site))
  expect is_impossible_at(world, labels)
  for spared in labels {
    expect not is_impossible_at(world, labels.filter(label => label != spared))
  }
}
