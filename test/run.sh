#!/bin/sh
# Tests the built program, $PROGRAM, with real drivers. It runs in an empty folder.
set -eu

cat > driver <<'END'
echo ready
while read -r number changes; do
  echo "$changes" >> received
  echo "ok $number"
done
END
echo '{"signs": [{"name": "base", "command": "sh driver"}]}' > signs.json
printf 'a open 5\na closed\na open 7\n' | "$PROGRAM" run signs.json
printf 'a closed\na open 7\n' | diff - received
