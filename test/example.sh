#!/bin/sh
# Runs README.md's example on a fresh server, and compares what it prints with what README.md says.
# The commands are its `sh` blocks, and their output is its `text` blocks.
if ! command -v curl > /dev/null; then
  echo "curl wasn't found" > "$SKIP_FILE"
  exit 0
fi

fail() { echo "$1" >&2; exit 1; }
blocks() { sed -n '/^```'"$1"'$/,/^```$/p' "$(dirname "$0")/../README.md" | grep -v '^```'; }
without_ids_and_times() { sed -E 's/"(id|submitted_at)":"[^"]*"/"\1":""/g'; }

export no_proxy='*'
"$PROGRAM" > /dev/null &
server=$!
trap 'kill "$server"' EXIT
curl -s --retry 20 --retry-delay 1 --retry-connrefused "$URL/healthz" > /dev/null ||
  fail "the server didn't start"

blocks sh | sed "s/:8080/:$PORT/g; s|/tmp/jar|jar|g" > commands
blocks text | without_ids_and_times > expected
timeout 60 sh -e commands > printed || fail "the example failed, or never ended"
tr -d '\r' < printed | without_ids_and_times | diff expected - >&2 ||
  fail "the example printed something else"
tail -n 1 printed | grep -q ',best' || fail "the example doesn't end with the best design"
