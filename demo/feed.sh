#!/bin/sh
# Ten seconds of a morning, in which wind briefly closes both sections of the gondola.
set -e
echo 'gondola-lower open 5; gondola-upper open 5; ridge open 2; meadow open 0'
for tick in $(seq 20); do
  sleep 0.5
  echo "ridge wait $((tick + 2))"
  case $tick in
    3 | 9 | 15) echo "meadow wait $((tick / 3))" ;;
    7) echo 'gondola-lower closed; gondola-upper closed' ;;
    10) echo 'gondola-lower open 20; gondola-upper open 10' ;;
  esac
done
