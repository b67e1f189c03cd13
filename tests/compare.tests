// Makes the same calls on the package and on its untuned version, and compares every answer. The
// shapes here are larger than the model test's, since the shortcuts depend on a forest's shape.
import random
import stackforest { Forest, Stack }
import ./untuned { UntunedForest, UntunedStack }

// One stack's handle in each of the forests.
data Both { tuned: Stack<Int>, untuned: UntunedStack }

// Every push has a higher value than the last, so a value identifies its entry.
pub type Twins {
  tuned: Forest<Int>,
  untuned: UntunedForest = UntunedForest.new(),
  rng: random.Rng,
  last_value: Int = 0,
}

pub fn Twins.new(seed: Int, take tuned: Forest<Int> = Forest.new()) -> Twins {
  Twins { tuned, rng: random.new(seed) }
}

fn empty() -> Both { Both { tuned: Stack.empty(), untuned: UntunedStack.empty() } }

fn Twins.same(self, tuned: Stack<Int>, untuned: UntunedStack) -> Both {
  expect @tuned.top(tuned) == @untuned.top(untuned) and @tuned.size(tuned) == @untuned.size(untuned)
  Both { tuned, untuned }
}

fn Twins.pick(edit self, stacks: [Both]) -> Both { @rng.choice(stacks) else empty() }

fn Twins.push(edit self, base: Both, count: Int = 1) -> Both {
  var top = base
  for _ in 0..count {
    @last_value += 1
    top = Both {
      tuned: @tuned.push(top.tuned, @last_value),
      untuned: @untuned.push(top.untuned, @last_value),
    }
  }

  @same(top.tuned, top.untuned)
}

fn Twins.pop(self, stack: Both) -> Both {
  @same(@tuned.pop(stack.tuned) else stack.tuned, @untuned.pop(stack.untuned) else stack.untuned)
}

fn Twins.truncate(self, stack: Both, size: Size) -> Both {
  expect @tuned.get(stack.tuned, size) == @untuned.get(stack.untuned, size)
  @same(@tuned.truncate(stack.tuned, size), @untuned.truncate(stack.untuned, size))
}

fn Twins.cut_anywhere(edit self, stack: Both) -> Both {
  size = @rng.below(@untuned.size(stack.untuned) + 2)
  @truncate(stack, size)
}

// The two have to test the same entries in the same order, so that they agree on any test at all.
fn Twins.search(self, stack: Both, passes: fn(Int) -> Bool) {
  var by_tuned = List<Int>(), by_untuned = List<Int>()
  tuned = @tuned.last_passing(stack.tuned, value => {
    by_tuned.push(value)
    passes(value)
  })

  untuned = @untuned.last_passing(stack.untuned, value => {
    by_untuned.push(value)
    passes(value)
  })

  expect by_tuned == by_untuned and (tuned is none) == (untuned is none)
  _ = @same(tuned else Stack.empty(), untuned else UntunedStack.empty())
}

fn Twins.shared_base(self, stacks: [Both]) -> Both {
  @same(
    @tuned.shared_base(stacks.map(stack => stack.tuned)),
    @untuned.shared_base(stacks.map(stack => stack.untuned)),
  )
}

fn Twins.sweep(edit self, keep: [Both]) -> List<Both> {
  tuned = @tuned.sweep(keep.map(stack => stack.tuned))
  untuned = @untuned.sweep(keep.map(stack => stack.untuned))
  expect @tuned.entry_count() == @untuned.entry_count() and tuned.size == untuned.size
  expect keep.all(stack => @tuned.has(stack.tuned) == @untuned.has(stack.untuned))
  List.filled_by(keep.size, at => @same(tuned[at], untuned[at]))
}

// Makes each call that only reads, `count` times.
fn Twins.query(edit self, stacks: [Both], count: Int) {
  for _ in 0..count {
    stack = @pick(stacks)
    lower = @cut_anywhere(stack)
    limit = @untuned.top(lower.untuned) else 0
    @search(stack, value => value <= limit)
    @search(stack, value => (value + limit) % 3 == 0)
    _ = @shared_base([lower, @pick(stacks)])
    _ = @shared_base(List.filled_by(@rng.below(6), _ => @pick(stacks)))
    expect @tuned.to_list(lower.tuned) == @untuned.to_list(lower.untuned)
  }
}

// Each round pushes onto stacks drawn from the last round's.
pub fn Twins.run_search(edit self, live_count: Int, rounds: Int) {
  var live = List.filled(live_count, empty())
  for round in 1..=rounds {
    live = List.filled_by(live_count, _ => @push(@pick(live)))
    if round % 5 == 0 { @query(live, 1) }
    if round % 20 == 0 {
      _ = @shared_base(live)
      live = @sweep(live)
    }
  }
}

// Calls and returns, with one recursion in each half, and a sweep after each half.
pub fn Twins.run_tracer(edit self, event_count: Int, recursion_depth: Int) {
  var stack = @push(empty(), 5), samples = List<Both>()
  for _ in 0..2 {
    for event in 0..event_count / 2 {
      if event == event_count / 4 {
        samples.push(@push(stack, recursion_depth))
      } else if @untuned.size(stack.untuned) <= 5 or @rng.below(2) == 0 {
        stack = @push(stack)
      } else {
        stack = @pop(stack)
      }

      if event % 10 == 0 { samples.push(stack) }
    }

    @query(samples, event_count / 20)
    samples = @sweep(@rng.sample(samples, samples.size / 2) + [stack])
    stack = samples.last() else empty()
    @query(samples, event_count / 20)
  }
}

// Most steps go on from the newest stack, as real callers do, and some from any other.
pub fn Twins.run_mixture(edit self, step_count: Int, longest_run: Int) {
  var held = [empty()].list()
  for _ in 0..step_count {
    base = if @rng.below(4) == 0 { @pick(held) } else { held.last() else empty() }
    match @rng.below(8) {
      0 => held = @sweep(@rng.sample(held, @rng.below(held.size + 1)))
      1 => held = @sweep([base])
      2 => held.push(@cut_anywhere(base))
      3 => held.push(@pop(base))
      4 => held.push(@push(base, @rng.below(longest_run)))
      else => held.push(@push(base, @rng.between(1, 3)))
    }

    @query(held, 2)
  }
}

test "a search gets the untuned version's answers" {
  set_time_limit(480s)
  var twins = Twins.new(1)
  twins.run_search(live_count: each(1, 3, 30), rounds: 700)
}

test "a tracer gets the untuned version's answers" {
  set_time_limit(480s)
  var twins = Twins.new(2)
  twins.run_tracer(event_count: 4000, recursion_depth: 1200)
}

test "any mixture of calls gets the untuned version's answers" (seed: Int) {
  set_time_limit(480s)
  var twins = Twins.new(seed)
  twins.run_mixture(step_count: 60, longest_run: each(8, 300))
}
