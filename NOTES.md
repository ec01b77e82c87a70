# Notes

## Open questions
None.

## Rules that must always hold
1. Every flow meter pulse is assigned to one action or listed as unexplained: never both, never
   twice and never dropped. So in every report, the totals' pulses add up to their last row.
2. Repeated pumping against a blocked outlet is never counted as coffee served, a tight row with
   brief pushes between included.
3. Simultaneous shots on different heads stay separate, even though they share a pump run.
4. A deliberate soaking pause stays within its shot, a short shot included, within README.md's
   limits.
5. A shot's phases cover all of its time and all of its water, once.
6. A shot that overlapped other work, or over 5 ml of another outlet's unexplained flow, or followed
   a long idle, is never counted as undisturbed, even if that cause is outside the stretch.
7. A push that had already shown itself to be coffee or a rinse, as README.md defines it, stays that
   when a neighbor slows its end, unless it's in a tight row.
8. Shots are compared only on their own head, and none from outside the stretch is in a median or is a
   peer. With `--effects`, a shot is compared only with undisturbed shots that meet README.md's rules
   for peers, and never with itself.
9. Every shot is counted once. A stretch lists an action whole or not at all, so the coffee served
   until any moment, and from it, add up to the whole log's. With `--effects`, a shot is in exactly
   one row, so the rows add up to the coffee served.

## Other rules
These are the rules that neither SPEC.md nor README.md gives.

**The log**
- It starts with the pump off and every valve closed. A repeated state changes nothing.
- A report of 0 pulses counts as no report, so it doesn't end a wait or shorten one.
- A report tells of the time before it, so one just 0.5 s before a push ends isn't in its last 0.5 s.
- A pump that stops for less than 0.5 s hasn't paused.
- Anything in a time that's finer than a microsecond is dropped, in `--from` and `--until` too.
- Pulses up to 1 s after a valve closes belong to that opening. Later ones are unexplained, even
  during a soak or a cleaning rest. Those in the stretch are listed together while they come at least
  every 5 s.
- An opening that the log's end cuts off is marked "log ends", and on a head it's unclear. So is an
  opening of a head that goes more than 60 s without the pump, or more than 2 minutes without a pulse
  unless two of its pushes are blocked. Lost lines may have joined two openings there.

**Cleaning**
- Two choked shots within 30 s look the same as cleaning, and are listed as that.
- Pushes of under 3 s are too short to show a blocked outlet, and are listed as rinses or unclear.
- A push of under 5 s amid a tight row is judged by itself, and is among the cleaning's pushes only
  if it's blocked. In an opening of its own it may be listed apart, as a rinse is. The row's pushes
  on each side of it are then listed as cleaning, or as blocked if there's just one.

**Disturbances**
- An opening that closes just as a push's last 3 s begin isn't a late neighbor. Nor is one of no
  length, which makes no soak beside a neighbor either, though it can excuse a stall.
- Any action can overlap a shot, but only while its valve is open, so a cleaning cycle's rests don't.
  The shot's section gives that action's number, even if it's outside the stretch and isn't listed.
- The flow during an overlap is shown if both it and the rest of the extraction last 2 s, and never
  for steaming, which doesn't use the pump.
- Steaming isn't inferred at or below 100 °C, or while a logged wand is open and for 5 s after.
- Inferred steaming lasts at least 3 s, and its rate is taken over the whole fall. So two with a
  brief pause between them are listed as one, and a coarse sensor can put either end out by some
  seconds.
- Only an action that passes water through the same head ends an idle. Rinses and unclear actions in
  the minute before a shot don't hide it, and such shots are compared as "after idle, rinsed".
- If an action goes more than 60 s without a pulse, as when its valve is left open, only its pulses
  end an idle. Those in the minute before a shot count as a rinse.
- If nothing earlier in the log ended an idle on its head, a shot has an unknown idle, and isn't
  undisturbed, unless the log is already old enough to show a long one.
- In the usual report's medians, a disturbed shot counts in every group that fits it.

**Effects**
- Each head that made a shot has a table, in order of their numbers. Empty rows are left out.
- A shot's causes are in this order: each kind of action that overlapped it, once, in the totals'
  order, then "unexplained", then "idle" or "rinsed idle".
- Rows with fewer causes come first, and then they go by the first cause that differs. "too few
  peers" and "idle unknown" are last. The latter takes every such shot, whatever its causes or peers.
- Peers with no temperature are left out of their median. If none has one, or the shot hasn't, it has
  no difference in °C. A row's median leaves out missing differences, and is "-" if all are missing.
- The worst shots leave out those that lack the chosen difference. They're ranked by the printed
  figure, and ties by number. Peers are listed by number, and an empty list says "none".
- Figures are rounded only to print, and one that rounds to zero has "+".
- `--peer-window` and `--worst` may be zero. A negative one, or an unknown `--worst-by`, is a wrong
  option, even without `--effects`.

**Stretches**
- Each report rounds its own ml, so two stretches' figures may add up to 0.1 more or less than the
  whole log's. Their counts and pulses add up exactly.
- The last row is "in the stretch" whenever either option is given, even if that covers the whole log.
