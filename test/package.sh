#!/bin/sh
# Adds this project to a new one as README.md says to, and uses the library from there.
set -e
set -u

project=$(cd "$(dirname "$0")/.." && pwd)

# Runs a command, and only shows what it printed if it fails.
quietly() {
  "$@" > log 2>&1 || { echo "$*: exit code $?"; cat log; exit 1; }
}

expect_output() {
  stet run src/main.stet > out 2> log || { cat log; exit 1; }
  [ "$(cat out)" = "$1" ] || { echo "expected '$1', but got: $(cat out)"; exit 1; }
}

quietly stet new forum tool empty
cd forum
quietly stet add "$project" forum/strikes

cp "$project/example/policy.json" "$project/example/log.jsonl" .
cat > src/main.stet <<'END'
import time
import forum/strikes { Policy }

const policy: [u8] = embed "../policy.json"
const log: [u8] = embed "../log.jsonl"

fn main() {
  now = time.parse("2026-03-11T00:00:00Z") else panic("it's a time")
  forum = strikes.replay(Policy.parse(policy), log, now)
  for change in forum.preview_appeal("ann", ["p3"], now).blocks {
    Console.print("{change.feature.name}: {change.after else :at(now)}, not {change.before}")
  }
}
END
expect_output 'posting: 2026-03-11T12:00:00.000Z, not 2026-03-12T12:00:00.000Z'
