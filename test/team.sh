#!/bin/sh
# Runs each of README.md's commands for a team, on this machine's own address, and signs up.
if ! command -v curl > /dev/null; then
  echo "curl wasn't found" > "$SKIP_FILE"
  exit 0
fi

fail() { echo "$1" >&2; exit 1; }
mkdir tmp && ln -s "$PROGRAM" tmp/main
server=
trap '[ -z "$server" ] || kill "$server"' EXIT

# The arguments are the command's STET_BEHIND_PROXY, and the scheme that a browser then uses.
try_command() {
  command=$(grep "^    .*STET_BEHIND_PROXY=$1 .*tmp/main$" "$(dirname "$0")/../README.md") ||
    fail "README.md has no command with STET_BEHIND_PROXY=$1"
  here="s/ HOST=[^ ]*/ HOST=127.0.0.1/; s/ PORT=[^ ]*/ PORT=$PORT/; s/ DATA=[^ ]*/ DATA=$1/"
  env $(echo "$command" | sed "$here") > /dev/null &
  server=$!

  reply=$(curl -si --noproxy '*' --retry 20 --retry-delay 1 --retry-connrefused "$URL/forms/join" \
    -H "host: lab.example.com" -H "origin: $2://lab.example.com" \
    -d "name=ann&password=a+long+password")
  cookie=$(echo "$reply" | grep -i '^set-cookie:') || fail "nobody can sign up after: $command"
  case $cookie in *Secure*) scheme=https ;; *) scheme=http ;; esac
  [ "$scheme" = "$2" ] || fail "the session's cookie is for $scheme after: $command"

  kill "$server" && wait "$server" || fail "the server didn't stop cleanly"
  server=
}

try_command https https
try_command none http

# Until that choice is made, the server refuses to start.
HOSTS=lab.example.com timeout 20 tmp/main 2> refusal && fail "it started with HOSTS alone"
grep -q "Session cookies would be sent unencrypted" refusal || fail "HOSTS alone wasn't refused"
