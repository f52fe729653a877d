#!/bin/sh
# Runs live.mjs, the tests of the page and its script. Set NODE if Node.js has another name here.
node=${NODE:-nodejs}
if ! command -v "$node" > /dev/null; then
  echo "$node wasn't found, so set NODE to Node.js 18 or later" > "$SKIP_FILE"
  exit 0
fi

exec "$node" "$(dirname "$0")/live.mjs"
