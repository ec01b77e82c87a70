# shots

Recognizes what a barista was doing from an espresso machine's log, and finds which neighboring
actions disturbed each shot.

    stet build
    tmp/main examples/morning.log
    tmp/main --ml-per-pulse 0.45 --long-idle 15m - < examples/morning.log

The report lists every action, then each shot's phases and what disturbed it, then a comparison for
each head, the unexplained pulses and the totals. [examples/morning.txt](examples/morning.txt) is a
whole one, for a made-up log. It includes:

    Shot #11 on head1 at 2027-01-08T07:07:30.000Z: 34.6 s, 61.0 ml
      phase       from  seconds    ml  ml/s    °C
      fill         0.0      2.8  18.5  6.73  92.0
      extraction   2.8     31.9  42.5  1.33  92.1
      overlapped #12 refill for 7.0 s (extraction): 0.79 ml/s during it, 1.49 otherwise

    Medians on head1 (+/- against undisturbed)
                       shots  seconds          ml        extraction ml/s           °C
      undisturbed          2     30.4        60.3                   1.54         92.6
        with refill        1     34.6  +4.2  61.0  +0.7             1.33  -0.21  92.1  -0.5
      after idle           1     28.9  -1.5  59.5  -0.8             1.59  +0.05  94.1  +1.5

Times are in UTC. Volumes are water through the meter, which is more than reaches the cup. A puck's
flow also changes by itself during a shot, so trust the medians over any one overlap.

It exits with 1 for a damaged or out-of-order line, which it names, with 2 for a wrong option or a
log that can't be read, and with 3 if output was lost.

## The log
A log is from one machine. Each line has an RFC 3339 time and an event, and `#` starts a comment.
Each head has its own flow meter, after the pump's bypass, so it stops when the outlet is blocked.

    2027-01-08T07:00:30.000Z valve head1 open
    2027-01-08T07:00:30.000Z pump on
    2027-01-08T07:00:30.500Z flow head1 7
    2027-01-08T07:00:31.000Z temp head1 92.6

| Event | Meaning |
|-|-|
| `pump on`, `pump off` | The shared pump. |
| `valve OUTLET open`, `valve OUTLET closed` | OUTLET is `head1`, `head2` …, `wand1`, `wand2` … or `refill`. |
| `flow OUTLET PULSES` | 0 to 65535 pulses at a head or the refill since its last report. While water moves, a meter should report at least twice a second. |
| `temp SENSOR DEGREES` | SENSOR is a head or `boiler`, in °C. |

## What it recognizes
A *push* is a time when a head's valve is open and the pump is running. It's judged by its flow in
its last few seconds, unless a late neighbor may have slowed them.

| Action | How it's known |
|-|-|
| shot | A push of 10 s or more ends with slow flow, and more than `--blind-ml` (25) passes while the valve is open. Any pre-wet and soak are part of it, and a short shot counts its pre-wet's water too. |
| rinse | The flow ends at `--free-flow` (4.5 ml/s) or more. |
| blocked | One push of 3 s or more ends below 0.3 ml/s. |
| cleaning | Two or more pushes do, with rests of up to 30 s. |
| steaming | A wand's valve is open. Or, shown as `wand?`, the boiler falls by 1.5 °C at 0.1 °C/s or faster, and no refill or logged wand explains it. |
| refill | The refill valve is open. |
| unclear | A head's valve opened, and none of these fits. |

A soak may last 60 s with the valve open, or `--longest-soak` (10s) with it closed. A shot is
undisturbed if no other action overlapped it, and its head had rested for less than `--long-idle`
(10m). Set `--ml-per-pulse` (0.5) to the meters' calibration. [NOTES.md](NOTES.md) has the finer
rules.

### Short shots
An opening that falls short of a shot only by its water is a shot, together with the opening before
it, when all of these hold:
- It meets a wet puck, and the opening before it would be its pre-wet (see NOTES.md).
- That pre-wet was open for less than 10 s, and had no blocked push.
- Together they passed more than `--blind-ml`.

So a short shot is still missed if its valve closes after a pre-wet of 10 s or more, or one that
stalls, or if it starts again with a rush. Those look like cleaning. The other way round, a brief
push and then a long one against a blind basket are listed as a shot if they meet these rules, which
takes a basket that leaks, or that is still filling in the long push's last 3 s.

### Late neighbors
Another head or the refill is a *late neighbor* of a push if its valve opened after the push began,
and that opening overlaps the push's last 3 s. A wand is never one. For each, the push is also judged
as if it had ended when that valve opened, with the water that its own opening had passed up to and
including that moment.
- If it was then flowing freely, and had passed more than twice `--blind-ml`, it counts as free.
- Otherwise, a push that ends blocked counts as slow if it had then lasted 10 s or more, was flowing
  slowly, and had passed more than `--blind-ml`.

Any one late neighbor is enough, and the first rule wins. Times, phases and volumes still cover the
whole action. These signals can't settle every case:
- A shot that a neighbor starves from before its tenth second to its end is still listed as blocked.
  So is one that is starved before its opening has passed more than `--blind-ml`, even a short shot
  whose pre-wet would make up the rest.
- A rinse that is slowed before it has passed more than twice `--blind-ml` is judged by its end, and
  may be listed as a shot.
- A neighbor that was already open when the push began excuses nothing.
- A push that had shown enough is a shot even if it then choked by itself, or was against a blind
  basket that leaked enough to look slow and to pass more than `--blind-ml`.
- A shot that is still rushing as a late neighbor opens, past twice `--blind-ml`, is listed as a
  rinse.

## What is checked
**Proved,** whenever the analysis finishes:
- Each report of pulses goes to exactly one action or to the unexplained list, under the outlet
  whose meter gave it. So no shot holds another head's water.
- No shot holds more than one push that was judged blocked. Each has a push of 10 s or more that was
  judged slow, and more water than `--blind-ml`. If it needs its pre-wet's water for that, it holds
  no blocked push, and the pre-wet was open for less than 10 s. Judging a push from its flow is only
  tested.
- A head has one shot for each valve opening that was judged to be brewing by itself, and its only
  other shots are short ones. A short shot is never listed as two actions in a row, and nothing
  that follows is added to it. Judging that openings brewed, or made a short shot, is only tested.
- A shot's phases join end to end from its start to its end, and their pulses add up to its own.
- Among actions that are in order of time, no overlap is missed. That order, and calling a shot
  undisturbed, are only tested.

**Only tested,** on made-up logs: reading the log, telling the actions apart, keeping a soak within
its shot, the rules for late neighbors, where phases begin, steaming from temperature, idles,
medians and everything that's printed. The tests include generated shifts on three heads, generated
soaks and backflushes, a plain model of late neighbors, jumbled events and a log of two million
lines, which takes under a second and about 200 MB. No log from a real machine has been tried, so
the thresholds, which come from typical café machines, are unchecked.
