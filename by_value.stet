// The flat table that a profiler shows beside its flame graph.

part of stackforest

// A line of a tally by value. `own` is the weight of the samples that have this value on top, and
// `total` is that of the samples that have it anywhere.
pub data ValueRow<T> { value: T, own: Int, total: Int }

// The rows of one value that have been merged so far. The last that was added to its total reaches
// to `right` in the flame graph.
type Merged { own: Int = 0, total: Int = 0, right: Int = 0 }

// Returns a row for each value that any sample has. A sample counts once in a value's total, even
// if it has the value many times, as in a recursion. The highest own weight comes first, then the
// highest total, and then the value that `tally` shows first. Its time has the same bound as that,
// plus time that grows with the size of each entry's value.
pub fn Forest.tally_by_value<T: Owned + Key + Copy>(self, samples: [Sample<T>]) -> List<ValueRow<T>>
    fails UnknownStack | InvalidWeights {
  claim (fails UnknownStack) == not @has_all(samples)
  claim (fails InvalidWeights) == (@has_all(samples) and not weights_fit(samples))

  // Each value in the samples gets exactly one row, and no other value gets any.
  claim if succeeds {
    every sample in samples {
      every value in @contents(sample.stack) {
        any row in result { identical(row.value, value) }
      }
    }
  }

  claim if succeeds {
    every row in result {
      any sample in samples { @has_value(sample.stack, row.value) }
    }
  }

  claim if succeeds { result.all_distinct(row => row.value) }

  // A sample counts once in the total of each value that it has, and in the own weight of its top.
  claim if succeeds {
    every row in result {
      row.own == @weight_on_top(samples, row.value)
        and row.total == @weight_with(samples, row.value)
    }
  }

  // No weight is lost or counted twice.
  claim if succeeds {
    result.sum(row => row.own)
      == samples.sum(sample => if sample.stack.is_empty() { 0 } else { sample.weight })
  }

  claim if succeeds {
    @tally(samples) returns shown and every later in 0..result.size {
      every earlier in 0..later { @ranks_above(shown, result[earlier], result[later]) }
    }
  }

  // It reads no more links than the ordinary tally may.
  claim if succeeds {
    @tally(samples) returns shown and links_read() <= 2 * shown.size
  }

  rows = @tally(samples)
  prove @is_tally(samples, rows)
  proof none_is_passed(self, samples, rows)

  // In a flame graph, a row is as wide as its total, and starts after the own weights of the rows
  // before it. So one that starts within an earlier row is built on it, and is in its total.
  var by_value = Map<T, Merged>(), left = 0
  for at, row in rows {
    invariant left == passed_weight(samples, rows, at)
    invariant are_merged(self, samples, rows, at, by_value)
    invariant are_in_shown_order(self, rows, at, by_value.keys())
    invariant by_value.values().sum(merged => merged.own)
      == left - if at > 0 { rows[0].own } else { 0 }

    proof pass_row(self, samples, rows, at)
    proof pass_row_for_all(self, samples, rows, at)
    proof new_value_goes_last(self, rows, at, by_value.keys())
    if @top(row.stack) is some(value) {
      prove @has_on_top(row.stack, value)
      proof pass_row_for(self, samples, rows, at, value)
      proof weights_so_far_fit(self, samples, rows, at + 1, value)
      proof unmet_has_no_weight(self, samples, rows, at, value)
      edit merged = by_value.get_or_insert(value, Merged {})
      prove @is_merged(samples, rows, at, value, merged)
      merged.own += row.own
      if left >= merged.right {
        merged.total += row.total
        merged.right = left + row.total
      }

      prove @is_merged(samples, rows, at + 1, value, merged)
    }

    left += row.own
  }

  proof all_are_passed(self, samples, rows)
  proof all_are_merged(self, samples, rows, by_value)

  // The Map has the values in the order that they were met, and the sort keeps that for a tie.
  var table =
    by_value.map((value, merged) => ValueRow { value, own: merged.own, total: merged.total })
  spec unsorted = table
  prove identical(table.map(row => row.value), by_value.keys())
  table.sort_by(row => (-row.own, -row.total))
  proof sort_ranks_rows(self, rows, unsorted, table)
  table
}

// The claims above are written in terms of these definitions, which callers' proofs can use too.

pub spec fn Forest.has_value(self, stack: Stack<T>, value: T) -> Bool {
  any each in @contents(stack) { identical(each, value) }
}

pub spec fn Forest.has_on_top(self, stack: Stack<T>, value: T) -> Bool {
  @contents(stack).last() is some(top) and identical(top, value)
}

// The place of the first row of a tally that has the value on top.
pub spec fn Forest.first_shown(self, rows: [Row<T>], value: T) -> Int {
  rows.find_where(row => @has_on_top(row.stack, value)) else rows.size
}

pub spec fn Forest.ranks_above(
  self,
  shown: [Row<T>],
  first: ValueRow<T>,
  second: ValueRow<T>,
) -> Bool {
  if first.own != second.own { return first.own > second.own }
  if first.total != second.total { return first.total > second.total }
  @first_shown(shown, first.value) < @first_shown(shown, second.value)
}

pub spec fn Forest.weight_with(self, samples: [Sample<T>], value: T) -> Int {
  samples.sum(sample => if @has_value(sample.stack, value) { sample.weight } else { 0 })
}

pub spec fn Forest.weight_on_top(self, samples: [Sample<T>], value: T) -> Int {
  samples.sum(sample => if @has_on_top(sample.stack, value) { sample.weight } else { 0 })
}
