#!/bin/sh
# The built program reports on the example log as README.md shows, from a file or from a pipe.
set -eu
examples=$(dirname "$0")/../examples

"$PROGRAM" "$examples/morning.log" > report
diff "$examples/morning.txt" report

awk '{ printf "%s\r\n", $0 }' "$examples/morning.log" | "$PROGRAM" - > report
diff "$examples/morning.txt" report

# A report that couldn't be written isn't a success.
if [ -c /dev/full ]; then
  code=0
  "$PROGRAM" "$examples/morning.log" > /dev/full 2> errors || code=$?
  [ "$code" = 3 ]
fi
