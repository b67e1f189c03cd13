// The totals that a profiler shows as a flame graph. The walk that adds them up for the tree's
// nodes is in tally_walk.stet.

part of stackforest

// A stack that was seen, and how much that counts for in a tally.
pub data Sample<T> { stack: Stack<T>, weight: Int }

// A line of a tally. `own` is the weight of the samples that are exactly this stack, and `total`
// takes in those that are built on it too.
pub data Row<T> { stack: Stack<T>, own: Int, total: Int }

// A tally fails with this if a weight is negative, or if their sum doesn't fit in an Int.
pub data InvalidWeights {}

InvalidWeights is Shown {
  fn text(self) -> Text {
    "a weight is negative, or the weights add up to more than 2^63 - 1"
  }
}

// Returns a row for the empty stack, and one for each entry that any sample has. Each row is
// followed at once by those that are built on it, and branches come in the order that they were
// pushed. It takes time in proportion to the samples and rows, plus one sort of the rows.
pub fn Forest.tally(self, samples: [Sample<T>]) -> List<Row<T>>
    fails UnknownStack | InvalidWeights {
  claim (fails UnknownStack) == not @has_all(samples)
  claim (fails InvalidWeights) == (@has_all(samples) and not weights_fit(samples))
  claim if succeeds { @rows_cover_samples(samples, result) }
  claim if succeeds { @rows_add_up(samples, result) }
  claim if succeeds { @rows_are_depth_first(result) }
  claim if succeeds { links_read() <= 2 * result.size } else { links_read() == 0 }

  // The handles are checked first, since a refused one wins over bad weights.
  at_nodes =
    samples.map(sample => NodeSample { node: @node_of(sample.stack), weight: sample.weight })
  var room = Int.max_value()
  for at, sample in samples {
    invariant every done in samples[..at] { done.weight >= 0 }
    invariant 0 <= room and room == Int.max_value() - samples[..at].sum(done => done.weight)

    if not 0 <= sample.weight <= room { fail InvalidWeights {} }
    room -= sample.weight
  }

  // Without this, an importer whose claims rely on the totals may not find their proof.
  proof totals_are_of_stacks(self, samples, at_nodes)
  @tree.tally(at_nodes)
    .map(row => Row { stack: @stack_at(row.node), own: row.own, total: row.total })
}

// The claims above are written in terms of these definitions, which callers' proofs can use too.

pub spec fn Forest.has_all(self, samples: [Sample<T>]) -> Bool {
  every sample in samples { @has(sample.stack) }
}

pub spec fn weights_fit<T: Owned>(samples: [Sample<T>]) -> Bool {
  (every sample in samples { sample.weight >= 0 })
    and samples.sum(sample => sample.weight) <= Int.max_value()
}

// Whether the rows are for the empty stack and the lower parts of the samples, and for no other.
pub spec fn Forest.rows_cover_samples(self, samples: [Sample<T>], rows: [Row<T>]) -> Bool {
  rows.size > 0
    and rows[0].stack.is_empty()
    and (every row in rows {
      @has(row.stack) and (row.stack.is_empty() or @is_sampled(samples, row.stack))
    })
    and every stack: Stack<T> {
      if @has(stack) and @is_sampled(samples, stack) {
        any row in rows { row.stack == stack }
      }
    }
}

// Whether a sample counts once in the total of every row that it's built on or equals, and in no
// other, and in the own weight of just the row that it equals.
pub spec fn Forest.rows_add_up(self, samples: [Sample<T>], rows: [Row<T>]) -> Bool {
  every row in rows {
    row.own == samples.sum(sample => if sample.stack == row.stack { sample.weight } else { 0 })
      and row.total == samples.sum(sample => if @starts_with(sample.stack, row.stack) {
        sample.weight
      } else {
        0
      })
  }
}

// Whether each row is followed at once by those that are built on it, with branches in the order
// that they were pushed.
pub spec fn Forest.rows_are_depth_first(self, rows: [Row<T>]) -> Bool {
  every later in 0..rows.size {
    every earlier in 0..later {
      comes_before(@entries(rows[earlier].stack), @entries(rows[later].stack))
    }
  }
}

pub spec fn Forest.is_sampled(self, samples: [Sample<T>], base: Stack<T>) -> Bool {
  any sample in samples { @starts_with(sample.stack, base) }
}
