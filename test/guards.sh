#!/bin/sh
# No contract may go through a whole list, since any contract can stay in a caller's build as a
# guard. A development build keeps every guard, and logs a note when one turns out to be slow. So
# large.stet, which times the calls on millions of entries, has to run in one with nothing logged.
set -eu

work=$(mktemp -d)
trap 'rm -rf "$work"' EXIT
stet build test/large.stet --dev -o "$work/large"

if ! "$work/large" 2> "$work/log" || [ -s "$work/log" ]; then
  cat "$work/log"
  exit 1
fi
