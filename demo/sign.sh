#!/bin/sh
# sign.sh NAME SECONDS
# A driver that takes SECONDS over each message, and prints it in place of painting a sign.
set -e
echo ready
while read -r number changes; do
  sleep "$2"
  printf '%-7s %s\n' "$1" "$changes" >&2
  echo "ok $number"
done
