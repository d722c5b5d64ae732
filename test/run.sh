#!/bin/sh
# Tests the output and exit codes of the built program, $PROGRAM. It runs in an empty folder.
set -e
set -u

# Runs a command, saves what it prints in the files out and err, and checks its exit code.
expect_exit() {
  expected_code=$1
  shift
  code=0
  "$@" > out 2> err || code=$?
  if [ "$code" != "$expected_code" ]; then
    echo "$*: expected exit code $expected_code, but got $code: $(cat err)"
    exit 1
  fi
}

expect_text() {
  grep -qF -- "$2" "$1" || { echo "expected '$2' in $1, but got: $(cat "$1")"; exit 1; }
}

echo '{"burst_window": "10m", "ladders": {"abuse": [{"posting": "permanent"}]}}' > policy.json
cat > log.jsonl <<'END'
{"type": "removed", "at": "2020-01-02T00:00:00Z", "member": "ann", "post": "p1", "category": "abuse", "posted_at": "2020-01-01T00:00:00Z"}
END

# With no --at, the real clock is used.
expect_exit 0 "$PROGRAM" status policy.json log.jsonl
expect_text out 'posting: blocked permanently'

expect_exit 0 "$PROGRAM" appeal policy.json - ann p1 < log.jsonl
expect_text out 'posting would be restored at once'

expect_exit 1 "$PROGRAM" appeal policy.json log.jsonl ann p2
expect_text err 'no post p2 by ann has been removed'

expect_exit 2 "$PROGRAM" status policy.json missing
expect_text err 'no such file or folder'

expect_exit 0 "$PROGRAM" --help
expect_text out usage
