#!/bin/sh
# Adds this project to a new one as README.md says to, and uses the library from there.
set -e
set -u

project=$(cd "$(dirname "$0")/.." && pwd)

# Runs a command, and only shows what it printed if it fails.
quietly() {
  "$@" > log 2>&1 || { echo "$*: exit code $?"; cat log; exit 1; }
}

expect_output() {
  stet run src/main.stet > out 2> log || { cat log; exit 1; }
  [ "$(cat out)" = "$1" ] || { echo "expected '$1', but got: $(cat out)"; exit 1; }
}

quietly stet new forum tool empty
cd forum
quietly stet add "$project" forum/strikes

awk '/^```/ { is_inside = /stet/; next } is_inside' "$project/README.md" > src/main.stet
expect_output "ann can't post until 2027-01-17T08:00:00.000Z
an appeal would restore posting"

cp "$project/example/policy.json" "$project/example/log.jsonl" .
cat > src/main.stet <<'END'
import time
import forum/strikes { Policy }

const policy: [u8] = embed "../policy.json"
const log: [u8] = embed "../log.jsonl"

fn main() {
  now = time.parse("2026-03-11T00:00:00Z") else panic("it's a time")
  forum = strikes.replay(Policy.parse(policy), log, now)
  for change in forum.preview_appeal("ann", ["p3"], now).blocks {
    Console.print("{change.feature.name}: {change.after else :at(now)}, not {change.before}")
  }
}
END
expect_output 'posting: 2026-03-11T12:00:00.000Z, not 2026-03-12T12:00:00.000Z'

# The rest of what README.md describes.
cat > src/main.stet <<'END'
import json
import forum/strikes { Appeal, BadLine, Ledger, Move, Policy, Status, Warned }

const policy: [u8] = embed "../policy.json"
const log: [u8] = embed "../log.jsonl"

fn main() {
  at = Moment.from_seconds(1_800_000_000)
  var forum: Ledger = strikes.replay(Policy.parse(policy), log, at)
  outcome: strikes.Outcome = :granted_in_part(Move { category: "abuse" })
  forum.record(:appeal(Appeal { at, member: "bob", posts: ["p5"], outcome }))
  forum.record(:warned(Warned { at, member: "bob", posts: ["p5"], category: "abuse" }))
  status: Status = forum.status("bob", at)
  Console.print("{forum.member_names().join(" ")}: {json.encode(status.next_offenses)}")

  held = strikes.replay(Policy.parse(policy), log.replace("abuse", "puns"), at)
  Console.print("{held.held_back()[0]}")
  _ = held.status("ann", at) catch :held_back(hold) { Console.print(hold.reason) }
  _ = strikes.replay(Policy.parse(policy), "?", at) catch BadLine(bad) {
    Console.print("line {bad.line_number}")
  }
}
END
expect_output 'ann bob: [{"category":"abuse","rung":2,"until":null}]
ann is held back by line 6 of the log: the policy has no ladder for puns
the policy has no ladder for puns
line 1'
