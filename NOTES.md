# Notes

## Open questions
None.

## Rules that must always hold
1. Every flow meter pulse is assigned to one action or listed as unexplained: never both, never
   twice and never dropped. A report on a stretch lists an action whole, or not at all. In every
   report, the totals' pulses add up to their last row.
2. Repeated pumping against a blocked outlet is never counted as coffee served, a tight row with
   brief pushes between included.
3. Simultaneous shots on different heads stay separate, even though they share a pump run.
4. A deliberate soaking pause stays within its shot, a short shot included, within README.md's
   limits.
5. A shot's phases cover all of its time and all of its water, once.
6. A shot that overlapped other work, or over 5 ml of another outlet's unexplained flow, or followed
   a long idle, is never counted as undisturbed.
7. A push that had already shown itself to be coffee or a rinse, as README.md defines it, stays that
   when a neighbor slows its end, unless it's in a tight row.
8. With `--effects`, a shot is compared only with undisturbed shots on its own head that meet
   README.md's rules for peers, and never with itself.
9. With `--effects`, every shot is counted in exactly one row, so the rows add up to the coffee
   served.
10. Without `--effects`, the report is the usual one, whatever `--peer-window`, `--worst` and
    `--worst-by` say.
11. With `--from` or `--until`, no shot from outside the stretch is in a median or is a peer.
12. The coffee served until any moment, and from it, add up to the whole log's.
13. Without `--from` and `--until`, both reports cover the whole log.

## Other rules
**The log**
- It starts with the pump off and every valve closed. A repeated state changes nothing.
- A report of 0 pulses counts as no report, so it doesn't end a wait or shorten one.
- A report tells of the time before it, so one just 0.5 s before a push ends isn't in its last 0.5 s.
- A pump that stops for less than 0.5 s hasn't paused.
- Pulses up to 1 s after a valve closes belong to that opening. Later ones are unexplained, even
  during a soak or a cleaning rest. They're listed together while they come at least every 5 s.
- An opening that the log's end cuts off is marked "log ends", and on a head it's unclear. So is an
  opening of a head that goes more than 60 s without the pump, or more than 2 minutes without a pulse
  unless two of its pushes are blocked. Lost lines may have joined two openings there.

**Soaks**
- If another outlet starts the pump during an open soak, and stops it before the soak ends, that time
  is shown as more pre-wet. After the last extraction, its pumping is shown as more extraction if
  it's too short to be a stall.
- A soak that runs on into the main push is shown as one phase. A neighbor's opening of no length
  makes no such soak.
- When the valve closes for a soak, a shot has one pre-wet, of at most twice `--blind-ml`. The end of
  a series of blocked or slow openings is never one. The opening after the soak has to pass more than
  `--blind-ml` by itself, unless the two make a short shot, as README.md defines it.
- A short shot ends with its second opening, which is then no part of what follows.
- An opening before a wet puck is its pre-wet, unless it ran freely, passed more than `--blind-ml`
  and ended over 3 s earlier. Before any other puck it's a pre-wet only if it passed at most
  `--blind-ml`, and either ran slowly or ended within 3 s.
- A shot's main push is its longest slow one of 10 s or more that ends with over twice `--blind-ml`
  passed, or else its last slow one of 10 s or more. The pushes before it are shown as pre-wets.
- In finding a fill, reports with the same time count as one, and one just halfway through the push
  is in its first half.

**Cleaning**
- Two choked shots within 30 s look the same as cleaning, and are listed as that.
- Pushes of under 3 s are too short to show a blocked outlet, and are listed as rinses or unclear.
- A push of under 5 s amid a tight row is judged by itself, and is among the cleaning's pushes only
  if it's blocked. In an opening of its own it may be listed apart, as a rinse is. The row's pushes
  on each side of it are then listed as cleaning, or as blocked if there's just one.
- A tight row's last push is never a pre-wet, though another blocked push may be. If an extraction
  follows with the valve still open, the whole opening is listed with the cleaning.

**Disturbances**
- An opening of no length, or one that closes just as a push's last 3 s begin, isn't a late neighbor.
- Any action can overlap a shot, but only while its valve is open, so a cleaning cycle's rests don't.
- The flow during an overlap is shown if both it and the rest of the extraction last 2 s, and never
  for steaming, which doesn't use the pump.
- Steaming isn't inferred at or below 100 °C, or during a refill or a logged wand and for 5 s after.
- Inferred steaming lasts at least 3 s, and its rate is taken over the whole fall. So two with a
  brief pause between them are listed as one, and a coarse sensor can put either end out by some
  seconds.
- Only an action that passes water through the same head ends an idle. Rinses and unclear runs in
  the minute before a shot don't hide it, and such shots are compared as "after idle, rinsed".
- If an action goes more than 60 s without a pulse, as when its valve is left open, only its pulses
  end an idle. Those in the minute before a shot count as a rinse.
- If nothing earlier in the log ended an idle on its head, a shot has an unknown idle, and isn't
  undisturbed, unless the log is already old enough to show a long one.
- Heads are compared separately. In the usual report's medians, a disturbed shot counts in every
  group that fits it.

**Effects**
- Each head that made a shot has a table, in order of their numbers. Empty rows are left out.
- A shot's causes are in this order: each kind of action that overlapped it, once, in the totals'
  order, then "unexplained", then "idle" or "rinsed idle".
- Rows with fewer causes come first, and then they go by the first cause that differs. "too few
  peers" and "idle unknown" are last. The latter takes every such shot, whatever its causes or peers.
- Peers with no temperature are left out of their median. If none has one, or the shot hasn't, it has
  no difference in °C. A row's median leaves out missing differences, and is "-" if all are missing.
- The worst shots leave out those that lack the chosen difference. They're ranked by the printed
  figure, and ties by number. Peers are listed by number, and an empty list says "none".
- Figures are rounded only to print, and one that rounds to zero has "+".
- `--peer-window` and `--worst` may be zero. A negative one, or an unknown `--worst-by`, is a wrong
  option, even without `--effects`.

**Stretches**
- A shot's section gives the number of an action that overlapped it, even one that starts outside the
  stretch and so isn't listed. By rule 6, that shot is still disturbed.
- Each report rounds its own ml, so two stretches' figures may add up to 0.1 more or less than the
  whole log's. Their counts and pulses add up exactly.
- A run of unexplained pulses is cut at the stretch's ends, and only the part inside is listed.
- The last row is "in the stretch" whenever either option is given, even if that covers the whole log.
- As in the log, anything in a TIME that's finer than a microsecond is dropped.
