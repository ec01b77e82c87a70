#!/bin/sh
# Each command in README.md runs as it's shown, and prints the blocks that follow it in its section.
set -eu
project=$(cd "$(dirname "$0")/.." && pwd)
mkdir tmp
ln -s "$PROGRAM" tmp/main
cp -R "$project/examples" examples

# This writes command.N for each command, and block.N.M for each block of output after it.
awk '
  /^#/ { in_example = 0 }
  /^    tmp\/main / { in_example = 1; print substr($0, 5) > ("command." ++commands); next }
  /^    / && in_example { print substr($0, 5) > ("block." commands "." blocks); next }
  { blocks++ }
' "$project/README.md"

for command in command.*; do
  sh "$command" > "printed.${command#command.}"
done

for block in block.*; do
  printed=printed.$(echo "$block" | cut -d . -f 2)
  grep -Fx -A $(($(wc -l < "$block") - 1)) "$(head -n 1 "$block")" "$printed" | diff "$block" -
done
