#!/bin/sh
# Runs the built program, $PROGRAM, on a bot whose posts are moved with a line for each.
set -e
set -u

cat > policy.json <<'END'
{"burst_window": "10m", "ladders": {
  "spam": [{"expires_after": "30d"}, {"posting": "1d", "expires_after": "90d"},
           {"posting": "7d", "messaging": "7d", "expires_after": "180d"}],
  "abuse": [{"posting": "2d", "expires_after": "365d"}, {"posting": "permanent", "uploads": "30d"}]}}
END

lines='
  function event(type, at) { printf "{\"type\":\"%s\",\"at\":\"%s\",\"member\":\"ann\",", type, at }
  function removed(post, posted_at, at) {
    event("removed", at)
    printf "\"post\":\"a%d\",\"category\":\"abuse\",\"posted_at\":\"%s\"}\n", post, posted_at
  }
  function warned(first, last, at) {
    event("warned", at)
    printf "\"posts\":[\"a%d\"", first
    while (first < last) printf ",\"a%d\"", ++first
    print "]}"
  }
  function moved(post, at) {
    event("appeal", at)
    printf "\"posts\":[\"a%d\"],\"outcome\":\"granted_in_part\",\"category\":\"spam\"}\n", post
  }'

# Ann's $1 abusive posts are one burst, with one warning. A line for each moves it to spam.
burst() {
  awk -v posts="$1" "$lines"' BEGIN {
    for (i = 0; i < posts; i++) {
      removed(i, sprintf("2026-03-01T09:%02d:%02d.%dZ", i / 360, i / 6 % 60, i % 6), "2026-03-01T10:00:00Z")
    }
    warned(0, posts - 1, "2026-03-01T11:00:00Z")
    for (i = 0; i < posts; i++) moved(i, "2026-03-02T09:00:00Z")
  }'
}

# The same, but one line in ten grants its appeal in full.
burst_with_grants() { burst "$1" | sed '/"appeal".*0"]/s/granted_in_part/granted/'; }

# Her 2,000 posts are an hour apart. They're removed and warned about, $1 posts on from the last one
# each time, and then moved, $2 posts on each time.
long_record() {
  awk -v removal_step="$1" -v move_step="$2" "$lines"'
    function hour(i) { return sprintf("2025-%02d-%02dT%02d:00:00Z", 1 + i / 672, 1 + i / 24 % 28, i % 24) }
    BEGIN {
      for (i = 0; i < 2000; i++) {
        post = (i + 1) * removal_step % 2001
        at = hour(removal_step == 1 ? post : 2001 + i)
        removed(post, hour(post), at)
        warned(post, post, at)
      }
      for (i = 0; i < 2000; i++) moved((i + 1) * move_step % 2001, "2026-03-02T09:00:00Z")
    }'
}

bob='{"type":"removed","at":"2026-03-01T10:00:00Z","member":"bob","post":"b1","category":"abuse",'
bob=$bob'"posted_at":"2026-03-01T09:00:00Z"}'

# This takes a few seconds, and minutes if each move slows the next. The limit allows for a slow
# machine.
expect_quick_answer_for_bob() {
  { "$@"; echo "$bob"; } > log.jsonl
  timeout 30 "$PROGRAM" status policy.json log.jsonl bob --at 2026-03-03T09:00:00Z > out \
    || { echo "$*: exit code $? (124 is too slow)"; exit 1; }
  grep -qF 'posting: blocked until 2026-03-03T10:00:00Z' out || { echo "$*: $(cat out)"; exit 1; }
}

expect_quick_answer_for_bob burst 3000
expect_quick_answer_for_bob burst_with_grants 2000

oldest_first=1
newest_first=2000
scattered=1237

expect_quick_answer_for_bob long_record "$oldest_first" "$oldest_first"
expect_quick_answer_for_bob long_record "$oldest_first" "$newest_first"
expect_quick_answer_for_bob long_record "$newest_first" "$scattered"
