#!/bin/sh
# Runs the built program, $PROGRAM, on a large forum, and on one member with a long record.
set -e
set -u

echo '{"burst_window": "10m", "ladders": {"spam": [{}, {"posting": "1d"}, {"posting": "permanent"}]}}' \
  > policy.json

# Prints a log of $1 posts, an hour apart, by $2 members in turn. Each is removed and warned about.
generate() {
  awk -v posts="$1" -v members="$2" 'BEGIN {
    for (i = 0; i < posts; i++) {
      at = sprintf("%d-%02d-%02dT%02d:00:00Z", 1990 + i / 8064, 1 + i / 672 % 12, 1 + i / 24 % 28, i % 24)
      both = sprintf("\"at\":\"%s\",\"member\":\"m%d\"", at, i % members)
      printf "{\"type\":\"removed\",%s,\"post\":\"p%d\",\"category\":\"spam\",\"posted_at\":\"%s\"}\n", both, i, at
      printf "{\"type\":\"warned\",%s,\"posts\":[\"p%d\"]}\n", both, i
    }
  }'
}

expect_count() {
  found=$(grep -cF -- "$2" out) || true
  [ "$found" = "$1" ] || { echo "expected $1 lines with '$2', but got $found"; exit 1; }
}

generate 150000 50000 > log.jsonl
"$PROGRAM" status policy.json log.jsonl > out
expect_count 50000 'posting: blocked permanently'
expect_count 150000 'posting would be restored at once'

generate 1000 1 > log.jsonl
"$PROGRAM" status policy.json log.jsonl > out
expect_count 998 'spam, rung 3'
expect_count 1000 'no block would change'

# Every strike expires before the next post is made, and no two are ever in force together.
echo '{"burst_window": "10m", "ladders": {"spam": [{"expires_after": "1h"}, {"posting": "1d"}]}}' \
  > expiring.json
"$PROGRAM" status expiring.json log.jsonl > out
expect_count 1000 'spam, rung 1'
expect_count 1000 'Strike: expired'

# Appeals move one post in ten to another category, each as soon as it has been warned about.
echo '{"burst_window": "10m", "ladders": {"spam": [{}, {"posting": "1d"}], "ads": [{}, {}]}}' > moves.json
with_moves() {
  sed '/"warned".*0"]/{p;s/"warned"/"appeal","outcome":"granted_in_part","category":"ads"/;}'
}

generate 1000 1 | with_moves > log.jsonl
"$PROGRAM" status moves.json log.jsonl > out
expect_count 99 'ads, rung 2'
expect_count 899 'spam, rung 2'

# It's asked while a block is running. No preview may go through all the moves again, whether they
# came as they did above or all at the end, and whether the block is permanent or not.
now=1990-02-14T15:00:00Z
sed 's/"1d"/"permanent"/' moves.json > permanent.json
{ generate 1000 1; grep appeal log.jsonl | sed "s/1990[^\"]*/$now/"; } > late.jsonl
for policy in moves.json permanent.json; do
  for log in log.jsonl late.jsonl; do
    timeout 20 "$PROGRAM" status "$policy" "$log" --at "$now" > out \
      || { echo "$policy, $log: exit code $? (124 is too slow)"; exit 1; }
    expect_count 1 'posting: blocked'
    expect_count 99 'ads, rung 2'
  done
done

generate 150000 50000 | with_moves > log.jsonl
"$PROGRAM" status moves.json log.jsonl > out
expect_count 10000 'ads, rung 2'

# Every line is listed twice and has the same time, so any of them could be the one that's repeated.
generate 150000 50000 | sed 's/[0-9-]*T[0-9]*:00:00Z/2020-01-01T00:00:00Z/g' > once.jsonl
cat once.jsonl once.jsonl > log.jsonl
"$PROGRAM" status policy.json log.jsonl > out
expect_count 50000 'spam, rung 1'

# Each member but m0 has three removals that are refused, and gets one error line.
generate 150000 50000 | sed '/"m0"/!s/spam/Spam/' > log.jsonl
code=0
"$PROGRAM" status policy.json log.jsonl > out 2>&1 || code=$?
[ "$code" = 1 ] || { echo "expected exit code 1, but got $code"; exit 1; }
expect_count 1 'posting: blocked permanently'
expect_count 49999 'is held back by line'
