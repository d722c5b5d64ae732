#!/bin/sh
# Replays one member's long record with the built program, $PROGRAM, in several orders. A status
# does that once for each incident, so it has to take time in proportion to the record.
set -e
set -u

posts=400000
echo '{"burst_window": "10m", "ladders": {"spam": [{}, {"posting": "1d"}]}}' > policy.json

# No strike expires within the log, but each outlasts the one before, so none makes another needless.
echo '{"burst_window": "10m", "ladders": {"spam": [{"expires_after": "500y"}, {"posting": "1d"}]}}' \
  > expiring.json

# Prints a log of posts that were made an hour apart. All are removed, $1 posts on from the last one
# each time, and then they're warned about, $2 posts on each time.
generate() {
  awk -v posts="$posts" -v removal_step="$1" -v warning_step="$2" '
    function hour(i) {
      return sprintf("%d-%02d-%02dT%02d:00:00Z", 1900 + i / 8064, 1 + i / 672 % 12, 1 + i / 24 % 28, i % 24)
    }
    BEGIN {
      for (i = 0; i < posts; i++) {
        post = i * removal_step % posts
        printf "{\"type\":\"removed\",\"at\":\"%s\",\"member\":\"bot\",", hour(posts + i)
        printf "\"post\":\"p%d\",\"category\":\"spam\",\"posted_at\":\"%s\"}\n", post, hour(post)
      }
      for (i = 0; i < posts; i++) {
        printf "{\"type\":\"warned\",\"at\":\"%s\",\"member\":\"bot\",", hour(2 * posts + i)
        printf "\"posts\":[\"p%d\"]}\n", i * warning_step % posts
      }
    }'
}

# This takes a second or two, and minutes if the time grows with the square of the record.
expect_quick_preview() {
  generate "$1" "$2" > log.jsonl
  for policy in policy.json expiring.json; do
    timeout 40 "$PROGRAM" appeal "$policy" log.jsonl bot p0 --at 2100-01-01T00:00:00Z > out \
      || { echo "$policy, steps $1 and $2: exit code $? (124 is too slow)"; exit 1; }
    grep -qF 'no block would change' out || { echo "$policy, steps $1 and $2: $(cat out)"; exit 1; }
  done
}

oldest_first=1
newest_first=$((posts - 1))
scattered=123457

expect_quick_preview "$oldest_first" "$newest_first"
expect_quick_preview "$newest_first" "$oldest_first"
expect_quick_preview "$scattered" "$scattered"
