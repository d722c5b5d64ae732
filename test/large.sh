#!/bin/sh
# Runs the built program, $PROGRAM, on a large forum, and on one member with a long record.
set -e
set -u

echo '{"burst_window": "10m", "ladders": {"spam": [{}, {"posting": "1d"}, {"posting": "permanent"}]}}' \
  > policy.json

# Prints a log of $1 posts, an hour apart, by $2 members in turn. Each is removed and warned about.
generate() {
  awk -v posts="$1" -v members="$2" 'BEGIN {
    for (i = 0; i < posts; i++) {
      at = sprintf("%d-%02d-%02dT%02d:00:00Z", 1990 + i / 8064, 1 + i / 672 % 12, 1 + i / 24 % 28, i % 24)
      both = sprintf("\"at\":\"%s\",\"member\":\"m%d\"", at, i % members)
      printf "{\"type\":\"removed\",%s,\"post\":\"p%d\",\"category\":\"spam\",\"posted_at\":\"%s\"}\n", both, i, at
      printf "{\"type\":\"warned\",%s,\"posts\":[\"p%d\"]}\n", both, i
    }
  }'
}

expect_count() {
  found=$(grep -cF -- "$2" out) || true
  [ "$found" = "$1" ] || { echo "expected $1 lines with '$2', but got $found"; exit 1; }
}

generate 150000 50000 > log.jsonl
"$PROGRAM" status policy.json log.jsonl > out
expect_count 50000 'posting: blocked permanently'
expect_count 150000 'posting would be restored at once'

generate 1000 1 > log.jsonl
"$PROGRAM" status policy.json log.jsonl > out
expect_count 998 'spam, rung 3'
expect_count 1000 'no block would change'
