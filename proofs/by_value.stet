// Lemmas on what a tally by value has added up, once it has passed the tally's rows before `at`.
//
// The harder ones require just the parts of `is_tally` that they need. Given all of it, a user's
// release may search too long for their proofs.

part of stackforest

// What `Forest.tally` claims of its samples and rows when it succeeds.
spec fn Forest.is_tally(self, samples: [Sample<T>], rows: [Row<T>]) -> Bool {
  opaque

  @has_all(samples)
    and weights_fit(samples)
    and @rows_cover_samples(samples, rows)
    and @rows_add_up(samples, rows)
    and @rows_are_depth_first(rows)
}

spec fn is_passed<T: Owned>(rows: [Row<T>], at: Int, stack: Stack<T>) -> Bool {
  any earlier in 0..min(at, rows.size) { rows[earlier].stack == stack }
}

// Whether a stack is built on, or equals, a row that has been passed and has the value on top.
spec fn Forest.is_covered(self, rows: [Row<T>], at: Int, value: T, stack: Stack<T>) -> Bool {
  any earlier in 0..min(at, rows.size) {
    @has_on_top(rows[earlier].stack, value) and @starts_with(stack, rows[earlier].stack)
  }
}

spec fn Forest.is_met(self, rows: [Row<T>], at: Int, value: T) -> Bool {
  any earlier in 0..min(at, rows.size) { @has_on_top(rows[earlier].stack, value) }
}

spec fn passed_weight<T: Owned>(samples: [Sample<T>], rows: [Row<T>], at: Int) -> Int {
  opaque

  samples.sum(sample => if is_passed(rows, at, sample.stack) { sample.weight } else { 0 })
}

spec fn Forest.own_so_far(self, samples: [Sample<T>], rows: [Row<T>], at: Int, value: T) -> Int {
  opaque

  samples.sum(sample => if is_passed(rows, at, sample.stack) and @has_on_top(sample.stack, value) {
    sample.weight
  } else {
    0
  })
}

spec fn Forest.total_so_far(self, samples: [Sample<T>], rows: [Row<T>], at: Int, value: T) -> Int {
  opaque

  samples.sum(sample => if @is_covered(rows, at, value, sample.stack) { sample.weight } else { 0 })
}

// The weight that's in a value's total already, although its own rows are still to come.
spec fn Forest.weight_ahead(self, samples: [Sample<T>], rows: [Row<T>], at: Int, value: T) -> Int {
  opaque

  samples.sum(
    sample => if @is_covered(rows, at, value, sample.stack)
        and not is_passed(rows, at, sample.stack) {
      sample.weight
    } else {
      0
    }
  )
}

spec fn Forest.is_merged(
  self,
  samples: [Sample<T>],
  rows: [Row<T>],
  at: Int,
  value: T,
  merged: Merged,
) -> Bool {
  merged.own == @own_so_far(samples, rows, at, value)
    and merged.total == @total_so_far(samples, rows, at, value)
    and max(merged.right - passed_weight(samples, rows, at), 0)
      == @weight_ahead(samples, rows, at, value)
}

spec fn are_merged<T: Owned + Key + Copy>(
  forest: Forest<T>,
  samples: [Sample<T>],
  rows: [Row<T>],
  at: Int,
  by_value: Map<T, Merged>,
) -> Bool {
  (every earlier in 0..min(at, rows.size) {
    if forest.contents(rows[earlier].stack).last() is some(value) { by_value.has(value) }
  })
    and every value, merged in by_value {
      forest.is_met(rows, at, value) and forest.is_merged(samples, rows, at, value, merged)
    }
}

proof fn none_is_passed<T: Owned>(forest: Forest<T>, samples: [Sample<T>], rows: [Row<T>]) {
  claim passed_weight(samples, rows, 0) == 0
}

proof fn unmet_has_no_weight<T: Owned>(
  forest: Forest<T>,
  samples: [Sample<T>],
  rows: [Row<T>],
  at: Int,
  value: T,
) {
  claim if not forest.is_met(rows, at, value) {
    forest.own_so_far(samples, rows, at, value) == 0
      and forest.total_so_far(samples, rows, at, value) == 0
      and forest.weight_ahead(samples, rows, at, value) == 0
  }
}

// Neither a row nor any that's built on it comes earlier.
proof fn upper_is_not_passed<T: Owned>(forest: Forest<T>, rows: [Row<T>], at: Int) {
  require forest.rows_are_depth_first(rows), 0 <= at < rows.size
  claim every earlier in 0..at { not forest.starts_with(rows[earlier].stack, rows[at].stack) }
}

proof fn pass_row<T: Owned>(forest: Forest<T>, samples: [Sample<T>], rows: [Row<T>], at: Int) {
  require forest.is_tally(samples, rows), 0 <= at < rows.size

  spec row = rows[at]
  spec left = passed_weight(samples, rows, at)
  claim forest.has(row.stack) and row.stack.is_empty() == (at == 0)
  claim passed_weight(samples, rows, at + 1) == left + row.own
  claim 0 <= left and 0 <= row.own <= row.total and left + row.total <= Int.max_value()

  prove every sample in samples {
    not (forest.starts_with(sample.stack, row.stack) and is_passed(rows, at, sample.stack))
  }

  prove left + row.total <= samples.sum(sample => sample.weight)
}

// Nothing comes between a row and those that are built on it.
proof fn between_is_built_on<T: Owned>(
  forest: Forest<T>,
  rows: [Row<T>],
  first: Int,
  between: Int,
  last: Int,
) {
  require forest.rows_are_depth_first(rows), 0 <= first < between <= last < rows.size
  require forest.starts_with(rows[last].stack, rows[first].stack)
  claim forest.starts_with(rows[between].stack, rows[first].stack)

  // Without this, a user's release may not find the proof for its own type of value.
  if between < last {
    between_has_prefix(
      forest.entries(rows[first].stack),
      forest.entries(rows[between].stack),
      forest.entries(rows[last].stack),
    )
  }
}

proof fn between_has_prefix(first: [Int], between: [Int], last: [Int]) {
  require comes_before(first, between), comes_before(between, last), first.is_prefix_of(last)
  claim first.is_prefix_of(between)
}

spec fn Forest.is_one_row_on(
  self,
  samples: [Sample<T>],
  rows: [Row<T>],
  at: Int,
  value: T,
) -> Bool {
  require 0 <= at < rows.size

  row = rows[at]
  has_value = @has_on_top(row.stack, value)
  ahead = @weight_ahead(samples, rows, at, value)
  added = if has_value and ahead == 0 { row.total } else { 0 }
  @own_so_far(samples, rows, at + 1, value)
      == @own_so_far(samples, rows, at, value) + (if has_value { row.own } else { 0 })
    and @total_so_far(samples, rows, at + 1, value)
      == @total_so_far(samples, rows, at, value) + added
    and @weight_ahead(samples, rows, at + 1, value) == max(ahead + added - row.own, 0)
}

proof fn pass_row_for<T: Owned>(
  forest: Forest<T>,
  samples: [Sample<T>],
  rows: [Row<T>],
  at: Int,
  value: T,
) {
  require forest.is_tally(samples, rows), 0 <= at < rows.size
  claim forest.is_one_row_on(samples, rows, at, value)

  pass_own(forest, samples, rows, at, value)
  pass_row(forest, samples, rows, at)
  if forest.is_covered(rows, at, value, rows[at].stack) {
    pass_covered(forest, samples, rows, at, value)
  } else {
    samples_have_rows(forest, samples, rows)
    pass_uncovered(forest, samples, rows, at, value)
  }
}

proof fn weights_so_far_fit<T: Owned>(
  forest: Forest<T>,
  samples: [Sample<T>],
  rows: [Row<T>],
  at: Int,
  value: T,
) {
  require weights_fit(samples)
  claim 0 <= forest.own_so_far(samples, rows, at, value) <= Int.max_value()
  claim 0 <= forest.total_so_far(samples, rows, at, value) <= Int.max_value()
}

proof fn pass_own<T: Owned>(
  forest: Forest<T>,
  samples: [Sample<T>],
  rows: [Row<T>],
  at: Int,
  value: T,
) {
  require forest.rows_add_up(samples, rows), forest.rows_are_depth_first(rows), 0 <= at < rows.size
  claim forest.own_so_far(samples, rows, at + 1, value)
    == forest.own_so_far(samples, rows, at, value)
      + if forest.has_on_top(rows[at].stack, value) { rows[at].own } else { 0 }

  upper_is_not_passed(forest, rows, at)
}

// A row that's built on an earlier one with the value is in the value's total already.
proof fn pass_covered<T: Owned>(
  forest: Forest<T>,
  samples: [Sample<T>],
  rows: [Row<T>],
  at: Int,
  value: T,
) {
  require weights_fit(samples), forest.rows_add_up(samples, rows), forest.rows_are_depth_first(rows)
  require 0 <= at < rows.size, forest.is_covered(rows, at, value, rows[at].stack)

  spec ahead = forest.weight_ahead(samples, rows, at, value)
  claim forest.total_so_far(samples, rows, at + 1, value)
    == forest.total_so_far(samples, rows, at, value)
  claim rows[at].total <= ahead
  claim forest.weight_ahead(samples, rows, at + 1, value) == ahead - rows[at].own

  upper_is_not_passed(forest, rows, at)
  prove every sample in samples {
    if forest.starts_with(sample.stack, rows[at].stack) {
      forest.is_covered(rows, at, value, sample.stack) and not is_passed(rows, at, sample.stack)
    }
  }

  prove every sample in samples {
    forest.is_covered(rows, at + 1, value, sample.stack)
      == forest.is_covered(rows, at, value, sample.stack)
  }

  // The samples that stop being ahead are the row's own. Without this, the search is a long one.
  prove every sample in samples {
    if sample.stack == rows[at].stack {
      forest.is_covered(rows, at, value, sample.stack)
        and not is_passed(rows, at, sample.stack)
        and is_passed(rows, at + 1, sample.stack)
    } else {
      is_passed(rows, at + 1, sample.stack) == is_passed(rows, at, sample.stack)
    }
  }
}

// Any other row comes after all that's in the value's total.
proof fn pass_uncovered<T: Owned>(
  forest: Forest<T>,
  samples: [Sample<T>],
  rows: [Row<T>],
  at: Int,
  value: T,
) {
  require forest.rows_add_up(samples, rows), forest.rows_are_depth_first(rows)
  require every sample in samples { is_passed(rows, rows.size, sample.stack) }
  require 0 <= at < rows.size, not forest.is_covered(rows, at, value, rows[at].stack)

  spec row = rows[at]
  spec has_value = forest.has_on_top(row.stack, value)
  claim forest.weight_ahead(samples, rows, at, value) == 0
  claim forest.total_so_far(samples, rows, at + 1, value)
    == forest.total_so_far(samples, rows, at, value) + if has_value { row.total } else { 0 }
  claim forest.weight_ahead(samples, rows, at + 1, value)
    == if has_value { row.total - row.own } else { 0 }

  upper_is_not_passed(forest, rows, at)
  prove every last in at..rows.size {
    every first in 0..at {
      if forest.starts_with(rows[last].stack, rows[first].stack) {
        forest.starts_with(row.stack, rows[first].stack)
      }
    }
  } by {
    between_is_built_on(forest, rows, first, at, last)
  }

  prove every sample in samples {
    if forest.is_covered(rows, at, value, sample.stack) { is_passed(rows, at, sample.stack) }
  }

  prove every sample in samples {
    if forest.starts_with(sample.stack, row.stack) { not is_passed(rows, at, sample.stack) }
  }

  // The total gains just the samples that are built on this row. A user's project needs this step.
  prove every sample in samples {
    was_covered = forest.is_covered(rows, at, value, sample.stack)
    if has_value and forest.starts_with(sample.stack, row.stack) {
      forest.is_covered(rows, at + 1, value, sample.stack) and not was_covered
    } else {
      forest.is_covered(rows, at + 1, value, sample.stack) == was_covered
    }
  }

  // All that's ahead now is built on this row. Without this, the search is a long one.
  prove every sample in samples {
    is_built_on = forest.starts_with(sample.stack, row.stack)
    is_ahead = forest.is_covered(rows, at + 1, value, sample.stack)
      and not is_passed(rows, at + 1, sample.stack)
    is_ahead == (has_value and is_built_on and sample.stack != row.stack)
      and if sample.stack == row.stack { is_built_on }
  }
}

proof fn samples_have_rows<T: Owned>(forest: Forest<T>, samples: [Sample<T>], rows: [Row<T>]) {
  require forest.is_tally(samples, rows)
  claim every sample in samples { is_passed(rows, rows.size, sample.stack) }
}

proof fn pass_row_for_all<T: Owned>(
  forest: Forest<T>,
  samples: [Sample<T>],
  rows: [Row<T>],
  at: Int,
) {
  require forest.is_tally(samples, rows), 0 <= at < rows.size
  claim every value: T { forest.is_one_row_on(samples, rows, at, value) } by {
    pass_row_for(forest, samples, rows, at, value)
  }
}

proof fn all_are_passed<T: Owned>(forest: Forest<T>, samples: [Sample<T>], rows: [Row<T>]) {
  require forest.is_tally(samples, rows)
  claim rows.size > 0
    and passed_weight(samples, rows, rows.size) - rows[0].own
      == samples.sum(sample => if sample.stack.is_empty() { 0 } else { sample.weight })

  samples_have_rows(forest, samples, rows)
}

// Each of a sample's values is on top of the row for that entry.
proof fn value_has_row<T: Owned>(
  forest: Forest<T>,
  samples: [Sample<T>],
  rows: [Row<T>],
  stack: Stack<T>,
  depth: Int,
) {
  require forest.is_tally(samples, rows), any sample in samples { sample.stack == stack }
  require 0 <= depth < forest.contents(stack).size
  claim forest.is_covered(rows, rows.size, forest.contents(stack)[depth], stack)

  paths.path_to_member(forest.tree.nodes(), forest.node_in(stack), depth)
  lower = forest.stack_at(forest.entries(stack)[depth])
  prove forest.has_on_top(lower, forest.contents(stack)[depth])
}

proof fn covered_has_value<T: Owned>(forest: Forest<T>, rows: [Row<T>], value: T, stack: Stack<T>) {
  require forest.is_covered(rows, rows.size, value, stack)
  claim forest.has_value(stack, value)
}

proof fn weights_are_whole<T: Owned>(
  forest: Forest<T>,
  samples: [Sample<T>],
  rows: [Row<T>],
  value: T,
) {
  require forest.is_tally(samples, rows)
  claim forest.own_so_far(samples, rows, rows.size, value) == forest.weight_on_top(samples, value)
  claim forest.total_so_far(samples, rows, rows.size, value) == forest.weight_with(samples, value)
  claim if forest.is_met(rows, rows.size, value) {
    any sample in samples { forest.has_value(sample.stack, value) }
  }

  prove every sample in samples {
    every depth, each in forest.contents(sample.stack) {
      forest.is_covered(rows, rows.size, each, sample.stack)
    }
  } by {
    value_has_row(forest, samples, rows, sample.stack, depth)
  }

  prove every sample in samples {
    if forest.is_covered(rows, rows.size, value, sample.stack) {
      forest.has_value(sample.stack, value)
    }
  } by {
    covered_has_value(forest, rows, value, sample.stack)
  }
}

proof fn all_are_merged<T: Owned + Key + Copy>(
  forest: Forest<T>,
  samples: [Sample<T>],
  rows: [Row<T>],
  by_value: Map<T, Merged>,
) {
  require forest.is_tally(samples, rows), are_merged(forest, samples, rows, rows.size, by_value)
  claim every sample in samples {
    every depth, value in forest.contents(sample.stack) { by_value.has(value) }
  } by {
    value_has_row(forest, samples, rows, sample.stack, depth)
  }

  claim every value, merged in by_value {
    merged.own == forest.weight_on_top(samples, value)
      and merged.total == forest.weight_with(samples, value)
      and any sample in samples { forest.has_value(sample.stack, value) }
  } by {
    weights_are_whole(forest, samples, rows, value)
  }
}

// Whether each value has been met, and they're in the order that the tally first shows them.
spec fn are_in_shown_order<T: Owned>(
  forest: Forest<T>,
  rows: [Row<T>],
  at: Int,
  values: [T],
) -> Bool {
  opaque

  (every value in values { forest.first_shown(rows, value) < at })
    and every later in 0..values.size {
      every earlier in 0..later {
        forest.first_shown(rows, values[earlier]) < forest.first_shown(rows, values[later])
      }
    }
}

proof fn new_value_goes_last<T: Owned>(forest: Forest<T>, rows: [Row<T>], at: Int, values: [T]) {
  require 0 <= at < rows.size, are_in_shown_order(forest, rows, at, values)
  claim are_in_shown_order(forest, rows, at + 1, values)
  claim if forest.contents(rows[at].stack).last() is some(value)
      and not forest.is_met(rows, at, value) {
    are_in_shown_order(forest, rows, at + 1, values + [value])
  }
}

spec fn costs_more<T: Owned>(first: ValueRow<T>, second: ValueRow<T>) -> Bool {
  first.own > second.own or (first.own == second.own and first.total > second.total)
}

proof fn sort_ranks_rows<T: Owned>(
  forest: Forest<T>,
  rows: [Row<T>],
  unsorted: [ValueRow<T>],
  table: [ValueRow<T>],
) {
  require are_in_shown_order(forest, rows, rows.size, unsorted.map(row => row.value))
  require table.sorted((a, b) => costs_more(a, b)),
    keeps_ties(table, unsorted, (a, b) => costs_more(a, b))
  claim every later in 0..table.size {
    every earlier in 0..later { forest.ranks_above(rows, table[earlier], table[later]) }
  }
}
