// Helpers for the tests of reusing pushes and of the two tallies.
import stackforest { ReusingForest, Row, Sample, Stack, ValueRow }

// Puts a list on the empty stack, by reusing pushes.
pub fn add(edit forest: ReusingForest<Text>, values: [Text]) -> Stack<Text> {
  forest.push_all_reusing(Stack.empty(), values)
}

pub fn at<T>(stack: Stack<T>, weight: Int) -> Sample<T> { Sample { stack, weight } }

pub fn describe_rows(forest: ReusingForest<Text>, rows: [Row<Text>]) -> Text {
  rows.map(row => "{forest.top(row.stack) else "empty"} ({row.own}, {row.total})").join(", ")
}

pub fn describe_value_rows(rows: [ValueRow<Text>]) -> Text {
  rows.map(row => "{row.value} ({row.own}, {row.total})").join(", ")
}
