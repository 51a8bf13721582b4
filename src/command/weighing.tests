// Which results count as evidence, and the odds that they give.
import random
import server/scenarios { run_command }
import ../samples { two_sources }
import ../small_world { World }
import ./running { run_on, with_model }

test "an untested line is the same as no line, and a negative isn't" with scenarios {
  with_model(two_sources, () => {
    without_results = run_command("model")
    expect run_on(each("", "packer: untested")) == without_results
    expect run_on("packer: negative").stdout.contains("gloves  25.00%   6.90%")
  })
}

test "thousands of negatives all count, and still rule nothing out" with scenarios {
  with_model(two_sources, () => {
    printed = run_on("packer: negative\n".repeat(3000)).stdout
    expect printed.contains("Swabs: 0 positive and 3000 negative, at 1 of 3 points\n")
    expect printed.contains("gloves  25.00%  <0.01%\n")
  })
}

test "the printed fractions match the slow model" (world: World) with scenarios {
  if world.joint(world.taken).sum() == 0 { return }
  with_model(world.model_text(), () => {
    printed = run_on(world.results_text(world.taken)).stdout
    for source, fraction in world.source_fractions(world.taken) {
      expect printed.contains("\n  s{source}  {fraction}\n")
    }
  })
}

test "any order of results gives one report, which flags just the impossible" (
  world: World,
  seed: u64,
) with scenarios {
  var shuffled = copy world.taken[..], rng = random.new(seed)
  rng.shuffle(edit shuffled)
  is_impossible = world.joint(world.taken).sum() == 0
  with_model(world.model_text(), () => {
    outcome = run_on(world.results_text(world.taken))
    expect run_on(world.results_text(shuffled)) == outcome
    expect outcome.exit_code == if is_impossible { 1 } else { 0 }
    expect outcome.stdout.contains("IMPOSSIBLE") == is_impossible
    expect outcome.stdout.contains("Rank") == not is_impossible
    expect not outcome.stdout.lower_ascii().contains("safe")
  })
}
