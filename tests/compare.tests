// Makes the same calls on the package and on its plain version, and compares every answer. The
// shapes here are larger than the model test's, since the shortcuts depend on a forest's shape.
import random
import stackforest { Forest, Stack }
import ./plain { PlainForest, PlainStack }

// One stack's handle in each of the forests.
data Both { tuned: Stack<Int>, plain: PlainStack }

// Every push has a higher value than the last, so a value identifies its entry.
pub type Twins {
  tuned: Forest<Int>,
  plain: PlainForest = PlainForest.new(),
  rng: random.Rng,
  last_value: Int = 0,
}

pub fn Twins.new(seed: Int, take tuned: Forest<Int> = Forest.new()) -> Twins {
  Twins { tuned, rng: random.new(seed) }
}

fn empty() -> Both { Both { tuned: Stack.empty(), plain: PlainStack.empty() } }

fn Twins.same(self, tuned: Stack<Int>, plain: PlainStack) -> Both {
  expect @tuned.top(tuned) == @plain.top(plain) and @tuned.size(tuned) == @plain.size(plain)
  Both { tuned, plain }
}

fn Twins.pick(edit self, stacks: [Both]) -> Both { @rng.choice(stacks) else empty() }

fn Twins.push(edit self, base: Both, count: Int = 1) -> Both {
  var top = base
  for _ in 0..count {
    @last_value += 1
    top = Both {
      tuned: @tuned.push(top.tuned, @last_value),
      plain: @plain.push(top.plain, @last_value),
    }
  }

  @same(top.tuned, top.plain)
}

fn Twins.pop(self, stack: Both) -> Both {
  @same(@tuned.pop(stack.tuned) else stack.tuned, @plain.pop(stack.plain) else stack.plain)
}

fn Twins.truncate(self, stack: Both, size: Size) -> Both {
  expect @tuned.get(stack.tuned, size) == @plain.get(stack.plain, size)
  @same(@tuned.truncate(stack.tuned, size), @plain.truncate(stack.plain, size))
}

fn Twins.cut_anywhere(edit self, stack: Both) -> Both {
  size = @rng.below(@plain.size(stack.plain) + 2)
  @truncate(stack, size)
}

// The two have to test the same entries in the same order, so that they agree on any test at all.
fn Twins.search(self, stack: Both, passes: fn(Int) -> Bool) {
  var by_tuned = List<Int>(), by_plain = List<Int>()
  tuned = @tuned.last_passing(stack.tuned, value => {
    by_tuned.push(value)
    passes(value)
  })

  plain = @plain.last_passing(stack.plain, value => {
    by_plain.push(value)
    passes(value)
  })

  expect by_tuned == by_plain and (tuned is none) == (plain is none)
  _ = @same(tuned else Stack.empty(), plain else PlainStack.empty())
}

fn Twins.shared_base(self, stacks: [Both]) -> Both {
  @same(
    @tuned.shared_base(stacks.map(stack => stack.tuned)),
    @plain.shared_base(stacks.map(stack => stack.plain)),
  )
}

fn Twins.sweep(edit self, keep: [Both]) -> List<Both> {
  tuned = @tuned.sweep(keep.map(stack => stack.tuned))
  plain = @plain.sweep(keep.map(stack => stack.plain))
  expect @tuned.entry_count() == @plain.entry_count() and tuned.size == plain.size
  expect keep.all(stack => @tuned.has(stack.tuned) == @plain.has(stack.plain))
  List.filled_by(keep.size, at => @same(tuned[at], plain[at]))
}

// Makes each call that only reads, `count` times.
fn Twins.query(edit self, stacks: [Both], count: Int) {
  for _ in 0..count {
    stack = @pick(stacks)
    lower = @cut_anywhere(stack)
    limit = @plain.top(lower.plain) else 0
    @search(stack, value => value <= limit)
    @search(stack, value => (value + limit) % 3 == 0)
    _ = @shared_base([lower, @pick(stacks)])
    _ = @shared_base(List.filled_by(@rng.below(6), _ => @pick(stacks)))
    expect @tuned.to_list(lower.tuned) == @plain.to_list(lower.plain)
  }
}

// Each round pushes onto stacks drawn from the last round's.
pub fn Twins.run_search(edit self, live_count: Int, rounds: Int) {
  var live = List.filled(live_count, empty())
  for round in 1..=rounds {
    live = List.filled_by(live_count, _ => @push(@pick(live)))
    if round % 5 == 0 { @query(live, 1) }
    if round % 20 == 0 {
      _ = @shared_base(live)
      live = @sweep(live)
    }
  }
}

// Calls and returns, with one recursion in each half, and a sweep after each half.
pub fn Twins.run_tracer(edit self, event_count: Int, recursion_depth: Int) {
  var stack = @push(empty(), 5), samples = List<Both>()
  for _ in 0..2 {
    for event in 0..event_count / 2 {
      if event == event_count / 4 {
        samples.push(@push(stack, recursion_depth))
      } else if @plain.size(stack.plain) <= 5 or @rng.below(2) == 0 {
        stack = @push(stack)
      } else {
        stack = @pop(stack)
      }

      if event % 10 == 0 { samples.push(stack) }
    }

    @query(samples, event_count / 20)
    samples = @sweep(@rng.sample(samples, samples.size / 2) + [stack])
    stack = samples.last() else empty()
    @query(samples, event_count / 20)
  }
}

// Most steps go on from the newest stack, as real callers do, and some from any other.
pub fn Twins.run_mixture(edit self, step_count: Int, longest_run: Int) {
  var held = [empty()].list()
  for _ in 0..step_count {
    base = if @rng.below(4) == 0 { @pick(held) } else { held.last() else empty() }
    match @rng.below(8) {
      0 => held = @sweep(@rng.sample(held, @rng.below(held.size + 1)))
      1 => held = @sweep([base])
      2 => held.push(@cut_anywhere(base))
      3 => held.push(@pop(base))
      4 => held.push(@push(base, @rng.below(longest_run)))
      else => held.push(@push(base, @rng.between(1, 3)))
    }

    @query(held, 2)
  }
}

test "a search gets the plain version's answers" {
  set_time_limit(480s)
  var twins = Twins.new(1)
  twins.run_search(live_count: each(1, 3, 30), rounds: 700)
}

test "a tracer gets the plain version's answers" {
  set_time_limit(480s)
  var twins = Twins.new(2)
  twins.run_tracer(event_count: 4000, recursion_depth: 1200)
}

test "any mixture of calls gets the plain version's answers" (seed: Int) {
  set_time_limit(480s)
  var twins = Twins.new(seed)
  twins.run_mixture(step_count: 60, longest_run: each(8, 300))
}
