// Each call that both kinds of forest have answers and fails in a ReusingForest just as it does in
// the Forest inside, and adds no panic. A new call of that kind needs a case here.

part of proved

pub type Read =
  | entry_count
  | has(Stack<Int>)
  | size(Stack<Int>)
  | top(Stack<Int>)
  | pop(Stack<Int>)
  | get(Stack<Int>, Int)
  | truncate(Stack<Int>, Size)
  | last_passing(Stack<Int>, Map<Int, Bool>)
  | shared_base(List<Stack<Int>>)
  | to_list(Stack<Int>)
  | tally(List<Sample<Int>>)
  | tally_by_value(List<Sample<Int>>)

pub type Answer =
  | flag(Bool)
  | number(Int?)
  | stack(Stack<Int>?)
  | values(List<Int>)
  | rows(List<Row<Int>>)
  | value_rows(List<ValueRow<Int>>)

pub data NoVerdict { value: Int }

// A search's test that can pass any values, and fail on any.
fn verdict(verdicts: Map<Int, Bool>, value: Int) -> Bool {
  verdicts.get(value) else fail NoVerdict { value }
}

pub fn read_reusing(reusing: ReusingForest<Int>, call: Read) -> Answer {
  claim same as read_plain

  match call {
    :entry_count => :number(reusing.entry_count())
    :has(stack) => :flag(reusing.has(stack))
    :size(stack) => :number(reusing.size(stack))
    :top(stack) => :number(reusing.top(stack))
    :pop(stack) => :stack(reusing.pop(stack))
    :get(stack, depth) => :number(reusing.get(stack, depth))
    :truncate(stack, size) => :stack(reusing.truncate(stack, size))
    :last_passing(stack, verdicts) => :stack(reusing.last_passing(stack, n => verdict(verdicts, n)))
    :shared_base(stacks) => :stack(reusing.shared_base(stacks))
    :to_list(stack) => :values(reusing.to_list(stack))
    :tally(samples) => :rows(reusing.tally(samples))
    :tally_by_value(samples) => :value_rows(reusing.tally_by_value(samples))
  }
}

fn read_plain(reusing: ReusingForest<Int>, call: Read) -> Answer {
  plain = reusing.forest
  match call {
    :entry_count => :number(plain.entry_count())
    :has(stack) => :flag(plain.has(stack))
    :size(stack) => :number(plain.size(stack))
    :top(stack) => :number(plain.top(stack))
    :pop(stack) => :stack(plain.pop(stack))
    :get(stack, depth) => :number(plain.get(stack, depth))
    :truncate(stack, size) => :stack(plain.truncate(stack, size))
    :last_passing(stack, verdicts) => :stack(plain.last_passing(stack, n => verdict(verdicts, n)))
    :shared_base(stacks) => :stack(plain.shared_base(stacks))
    :to_list(stack) => :values(plain.to_list(stack))
    :tally(samples) => :rows(plain.tally(samples))
    :tally_by_value(samples) => :value_rows(plain.tally_by_value(samples))
  }
}

// A push and a sweep have to leave the same Forest too, even if they're refused.

pub fn push_on_both(
  edit reusing: ReusingForest<Int>,
  stack: Stack<Int>,
  value: Int,
) -> ProofOnly<Bool> {
  claim succeeds and result
  claim never panics

  var plain = copy reusing.forest
  expected = some(plain.push(stack, value)) catch UnknownStack(_) { none }
  actual = some(reusing.push(stack, value)) catch UnknownStack(_) { none }
  proof_only(actual == expected and identical(reusing.forest, plain))
}

pub fn sweep_both(edit reusing: ReusingForest<Int>, keep: [Stack<Int>]) -> ProofOnly<Bool> {
  proved require reusing.forest.swept_count() + reusing.entry_count() <= 9_000_000_000_000_000_000
  claim succeeds and result
  claim never panics

  var plain = copy reusing.forest
  expected = some(plain.sweep(keep)) catch UnknownStack(_) { none }
  actual = some(reusing.sweep(keep)) catch UnknownStack(_) { none }
  proof_only(actual == expected and identical(reusing.forest, plain))
}
