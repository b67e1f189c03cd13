#!/bin/sh
# Times two million pushes in a project that has added the package, as a user would. A push is
# inlined, so the guards that it keeps depend on the caller. It keeps more in another project than
# in this one, and most where many pushes come in a row.
set -eu

package=$PWD
work=$(mktemp -d)
trap 'rm -rf "$work"' EXIT
cd "$work"
stet new . tool empty
stet add "$package" local/stackforest

cat > src/main.stet <<'END'
import local/stackforest { Forest, Stack }

const request_count = 200_000

// It takes under a second. The limit is only there to tell a slow machine from a slow push.
const time_limit = 30s

data Call { name: Text, started_ms: Int }

fn trace_request(edit calls: Forest<Call>, now: Int) -> List<Stack<Call>> {
  request = calls.push(Stack.empty(), Call { name: "request", started_ms: now })
  greeting = calls.push(request, Call { name: "greet", started_ms: now })
  loading = calls.push(request, Call { name: "load", started_ms: now })
  reading = calls.push(loading, Call { name: "read", started_ms: now })
  parsing = calls.push(loading, Call { name: "parse", started_ms: now })
  record = calls.push(parsing, Call { name: "record", started_ms: now })
  field = calls.push(record, Call { name: "field", started_ms: now })
  value = calls.push(field, Call { name: "value", started_ms: now })
  number = calls.push(value, Call { name: "number", started_ms: now })
  digit = calls.push(number, Call { name: "digit", started_ms: now })
  [greeting, reading, digit]
}

fn main() {
  var calls = Forest<Call>.new()
  start = Clock.monotonic()
  for now in 0..request_count {
    samples = trace_request(edit calls, now)
    if samples.map(stack => calls.size(stack)) != [2, 3, 8] { panic("a sample has the wrong size") }
    if Clock.monotonic() - start > time_limit { panic("the pushes are too slow") }
  }

  if calls.entry_count() != 10 * request_count { panic("the count is wrong") }
}
END

stet build
tmp/main
