// The flat table that a profiler shows beside its flame graph.

part of stackforest

// A line of a tally by value. `own` is the weight of the samples that have this value on top, and
// `total` is that of the samples that have it anywhere.
pub data ValueRow<T> { value: T, own: Int, total: Int }

// The rows of one value that have been merged so far. The last that was added to its total reaches
// to `right` in the flame graph.
type Merged { own: Int = 0, total: Int = 0, right: Int = 0 }

// Returns a row for each value that any sample has. A sample counts once in a value's total, even
// if it has the value many times, as in a recursion. The highest own weight comes first, then the
// highest total, and then the value that `tally` shows first. Its time has the same bound as that.
pub fn Forest.tally_by_value<T: Owned + Key + Copy>(self, samples: [Sample<T>]) -> List<ValueRow<T>>
    fails UnknownStack | InvalidWeights {
  rows = @tally(samples)

  // In a flame graph, a row is as wide as its total, and starts after the own weights of the rows
  // before it. So one that starts within an earlier row is built on it, and is in its total.
  var by_value = Map<T, Merged>(), left = 0
  for row in rows {
    if @top(row.stack) is some(value) {
      edit merged = by_value.get_or_insert(value, Merged {})
      merged.own += row.own
      if left >= merged.right {
        merged.total += row.total
        merged.right = left + row.total
      }
    }

    left += row.own
  }

  // The Map has the values in the order that they were met, and the sort keeps that for a tie.
  var table =
    by_value.map((value, merged) => ValueRow { value, own: merged.own, total: merged.total })
  table.sort_by(row => (-row.own, -row.total))
  table
}
