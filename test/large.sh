#!/bin/sh
# Repeats the example 2,016 times: about two million lines and 20,000 shots, or months of a café.
set -eu

awk '
  !/^#/ { lines[count++] = substr($0, 14) }
  END {
    for (month = 1; month <= 6; month++)
      for (day = 1; day <= 28; day++)
        for (hour = 7; hour < 19; hour++) {
          prefix = sprintf("2027-%02d-%02dT%02d", month, day, hour)
          for (at = 0; at < count; at++) print prefix lines[at]
        }
  }
' "$(dirname "$0")/../examples/morning.log" > large.log

start=$(date +%s)
"$PROGRAM" large.log > report
echo "$(wc -l < large.log) lines took $(( $(date +%s) - start )) s"

grep -Eq "^  shot \(coffee served\) +$((10 * 2016)) +$((1197 * 2016)) " report
grep -Eq "^  cleaning +2016 +$((142 * 2016)) " report
grep -Eq "^  unexplained +$((3 * 2016)) " report
grep -Eq "^  in the log +$(awk '$2 == "flow" { sum += $4 } END { print sum }' large.log) " report

# The effects' rows add up to the coffee served, in the usual window and in one as wide as the log.
for window in 2h 5000h; do
  start=$(date +%s)
  "$PROGRAM" --effects --peer-window $window large.log > effects
  echo "--effects within $window took $(( $(date +%s) - start )) s"

  counted=$(awk -F '  +' '
    /^Worst shots/ { exit }
    $3 ~ /^[0-9]+$/ { sum += $3 }
    END { print sum }
  ' effects)
  [ "$counted" = $((10 * 2016)) ]
  [ "$(grep -c '^  #' effects)" = 10 ]
  [ "$(tail -n 11 effects)" = "$(tail -n 11 report)" ]
done

# The coffee served until a moment, and from it, add up. This one is in the middle of a shot, which
# is the second of its hour, and the 1,008 hours before that make up half of the log.
moment=2027-04-01T09:01:50+02:00
for mode in "" --effects; do
  start=$(date +%s)
  "$PROGRAM" $mode --until $moment large.log > earlier
  "$PROGRAM" $mode --from $moment large.log > later
  echo "two stretches ${mode:+with $mode }took $(( $(date +%s) - start )) s"

  grep -Eq "^  shot \(coffee served\) +$((10 * 1008 + 2)) +$((1197 * 1008 + 238)) " earlier
  grep -Eq "^  shot \(coffee served\) +$((10 * 1008 - 2)) +$((1197 * 1008 - 238)) " later
  reported=$(awk '/^  in the stretch/ { sum += $4 } END { print sum }' earlier later)
  grep -Eq "^  in the log +$reported " report

  # The rest of that shot's pulses are taken from one stretch's totals, and added to the other's.
  crossing=$(awk '/^  from earlier actions/ { print $4 }' later)
  grep -Eq "^  after the stretch +-$crossing " earlier
  for stretch in earlier later; do
    sed '1,/^Totals$/d' $stretch | awk '
      NR > 1 { sum += last; last = $(NF - 1) }
      END { exit sum != last }
    '
  done
done
