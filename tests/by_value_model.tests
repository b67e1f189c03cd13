// Compares tallies by value with a model that searches each sample.
import stackforest { Sample, ValueRow }
import ./reusing_model { Pick, Steps, World }

// Weights are small, so that many are zero and many rows tie.
type Weight = Int where 0 <= it <= 2

fn check_tally_by_value(world: World, picks: [(Pick, Weight)]) {
  sampled =
    picks.map(((pick, weight)) => (world.picked(pick).entries.map(entry => entry.value), weight))
  samples = picks.map(((pick, weight)) => Sample { stack: world.picked(pick).stack, weight })
  shown = world.forest.tally(samples).map(row => world.forest.to_list(row.stack).last())
  var expected = Set.of(sampled.flat_map(((values, _)) => values)).keys().map(value => ValueRow {
    value,
    own: sampled.sum(((values, weight)) => if values.last() == value { Int(weight) } else { 0 }),
    total: sampled.sum(((values, weight)) => if values.has(value) { Int(weight) } else { 0 }),
  })

  expected.sort_by(row => (-row.own, -row.total, shown.find(row.value) else panic("it's sampled")))
  expect world.forest.tally_by_value(samples) == expected
}

test "a tally by value gives what a search of each sample would" (
  steps: Steps,
  picks: List<(Pick, Weight)>,
) {
  set_time_limit(120s)
  var world = World {}
  for step in steps {
    world.run(step)
    check_tally_by_value(world, picks)
  }
}
