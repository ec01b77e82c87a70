# shots

This command is for firmware developers who receive raw logs from espresso machines in working cafés.
A log records only the pump, the valves, the flow meters and the temperatures. From those, the command
works out what the barista was doing: making a shot of coffee, rinsing, cleaning or steaming milk. It
finds the boiler's refills too.

The brewing heads share one pump, so work at one outlet can disturb a shot at another. The command
divides each shot into phases, says what overlapped it, and compares it with undisturbed shots. That
shows how much a refill, another head or a long idle changes a shot's time, flow and temperature.

## Running it
Build the program, and give it one machine's log. This example log is a made-up morning.

    stet build
    tmp/main examples/morning.log

The report lists every action, and then gives each shot a section. This shot ran more slowly while
the boiler was refilling:

    Shot #11 on head1 at 2027-01-08T07:07:30.000Z: 34.6 s, 61.0 ml
      phase       from  seconds    ml  ml/s    °C
      fill         0.0      2.5  18.5  7.40  91.9
      extraction   2.5     32.1  42.5  1.32  92.1
      overlapped #12 refill for 7.0 s (extraction): 0.79 ml/s during it, 1.47 otherwise

Next, a table for each head compares its undisturbed shots with the others:

    Medians on head1 (+/- against undisturbed)
                       shots  seconds          ml        extraction ml/s           °C
      undisturbed          2     30.4        60.3                   1.49         92.6
      overlapped           4     31.1  +0.7  59.5  -0.8             1.42  -0.07  92.3  -0.3
        with shot          1     31.4  +1.0  59.5  -0.8             1.41  -0.08  92.6  +0.0
        with rinse         1     30.9  +0.5  59.5  -0.8             1.44  -0.05  92.6  +0.0
        with steaming      1     30.6  +0.2  59.0  -1.3             1.43  -0.06  92.1  -0.5
        with refill        1     34.6  +4.2  61.0  +0.7             1.32  -0.17  92.1  -0.5
      after idle           1     28.9  -1.5  59.5  -0.8             1.53  +0.04  94.1  +1.5
      idle unknown         1     30.9  +0.5  59.5  -0.8             1.44  -0.05  92.6  +0.0

The report ends with the flow meter pulses that no action explains, and the totals.
[examples/morning.txt](examples/morning.txt) has all of it. Times are in UTC. Volumes are water
through the meter, which is more than reaches the cup.

A puck of coffee changes its flow by itself during a shot, so trust the medians over any one overlap.
But the medians pool all recipes, so if a café has several, use [`--effects`](#effects). For your own
machine, write its log as [The log](#the-log) describes, and set `--ml-per-pulse` to its meters'
calibration.

## What is proved and what is only tested
The compiler proves these things, for every log on which the analysis finishes:
- Every flow meter pulse goes to exactly one action, or is listed as unexplained. The totals add up.
- An action is a shot just when the rules below make it one, and no shot holds another head's water.
- Pumping against a blocked outlet is never served as coffee if it comes in a quick series, as
  [Leaking baskets](#leaking-baskets) defines that, or counts as blocked three times while the valve
  stays open.
- A shot is never split at a soaking pause with the valve open. Nor is it split at one with the valve
  closed that meets the rules below, with two exceptions that the details give.
- A shot's phases cover all of its time and all of its water, once.
- A shot is called undisturbed just when none of the actions or the unexplained flow that were found
  overlapped it, and the log shows that its head hadn't been idle for long.
- With `--effects`, a shot is compared only with undisturbed shots on its own head.

The rest is only tested, on made-up logs. That includes reading the log and the options, finding when
the valves and the pump were on, and telling rinses, cleaning and steaming apart. It also includes
where one phase gives way to the next, the volumes, flows, temperatures and medians, and all printing.

The proofs show that the code follows its rules, and not that the rules suit your machine. No log from
a real machine has been tried. The rules also have known limits, so a leaking blind basket can still
pass for coffee, for example. [The checks in detail](#the-checks-in-detail) says just what is covered.

## Looking things up
The rest of this page is for reference. Each rule comes with its limits, and [NOTES.md](NOTES.md) has
the finer rules.

| To find | Read |
|-|-|
| How to call it | [Options and exit codes](#options-and-exit-codes), [The log](#the-log), [Time and memory](#time-and-memory) |
| Other reports | [Effects](#effects), [A stretch of time](#a-stretch-of-time) |
| What counts as each action | [What it recognizes](#what-it-recognizes), [Rinses](#rinses), [Leaking baskets](#leaking-baskets) |
| When two openings are one shot | [Pre-wets and closed soaks](#pre-wets-and-closed-soaks), [Short shots](#short-shots) |
| What another outlet's pumping changes | [Stalls beside a neighbor](#stalls-beside-a-neighbor), [Late neighbors](#late-neighbors), [Soaks beside a neighbor](#soaks-beside-a-neighbor) |
| How a shot is divided into phases | [The main push](#the-main-push), [Fills](#fills) |
| What a faulty log does | [Lost lines](#lost-lines), [Thermometers](#thermometers) |
| How to change the program | [The checks in detail](#the-checks-in-detail), [The code and its tests](#the-code-and-its-tests) |

## Options and exit codes
Give the log's name, or `-` to read standard input:

    tmp/main --ml-per-pulse 0.45 --long-idle 15m - < examples/morning.log

| Option | Default | Meaning |
|-|-|-|
| `--ml-per-pulse` | 0.5 | The flow meters' calibration. |
| `--free-flow` | 4.5 | The least flow of a rinse, in ml/s. |
| `--blind-ml` | 25 | The most water that a head takes in when its outlet is blocked. |
| `--longest-soak` | 10s | The longest soak with the valve closed. |
| `--long-idle` | 10m | How long a head must rest to count as idle. |
| `--from`, `--until` | | Report on just [a stretch of time](#a-stretch-of-time). |
| `--effects` | | Compare shots with their peers, in place of the usual report. |
| `--peer-window` | 2h | With `--effects`, how far off a shot's peers may start. |
| `--worst` | 10 | With `--effects`, how many of the worst shots to list. |
| `--worst-by` | flow | With `--effects`, the difference that ranks them. |

The command exits with 1 for a damaged or out-of-order line, which it names, with 2 for a wrong option
or a log that can't be read, and with 3 if output was lost.

## The log
A log is from one machine. Each line has an RFC 3339 time and an event, and `#` starts a comment.
Lines end with LF or CR LF. A line is damaged if its comment has more than white space after a CR.
Each head has its own flow meter, after the pump's bypass, so it stops when the outlet is blocked.
Leap seconds aren't understood, so a log that runs through one may be refused as out of order.

    2027-01-08T07:00:30.000Z valve head1 open
    2027-01-08T07:00:30.000Z pump on
    2027-01-08T07:00:30.500Z flow head1 7
    2027-01-08T07:00:31.000Z temp head1 92.6

| Event | Meaning |
|-|-|
| `pump on`, `pump off` | The shared pump. |
| `valve OUTLET open`, `valve OUTLET closed` | OUTLET is `head1`, `head2` …, `wand1`, `wand2` … or `refill`. |
| `flow OUTLET PULSES` | 0 to 65535 pulses at a head or the refill since its last report. While water moves, a meter should report at least twice a second. |
| `temp SENSOR DEGREES` | SENSOR is a head or `boiler`, in °C. |

## Time and memory
A log of two million lines takes under a second and about 200 MB, with or without `--effects` or a
stretch. But time grows faster than the log when lost "closed" lines join thousands of shots into one
opening. With a refill in each, 2,000 took 1 s and 8,000 took 23 s.

## Effects
`--effects` compares each shot with its peers, which are like shots that nothing disturbed. In place
of the usual report, it prints a table for each head, then the worst shots, then the totals. This log
is from a made-up café with two recipes:

    tmp/main --effects examples/two_recipes.log

The report shows that the refill slowed a shot, and that steaming only cooled one:

    Effects on head1 (+/- against peers)
                     shots  seconds  extraction ml/s    low   high    °C
      steaming           2     +0.0            +0.00  +0.00  +0.00  -0.7
      refill             1     +5.0            -0.29  -0.29  -0.29  -0.2
      too few peers      6
      idle unknown       1

    Worst shots by flow
           start                     outlet  causes    peers     seconds  extraction ml/s    °C
      #10  2027-01-08T07:16:00.000Z  head1   refill    #2 #4 #8     +5.0            -0.29  -0.2
      #6   2027-01-08T07:10:00.000Z  head1   steaming  #3 #5 #9     +0.0            +0.00  -0.7
      #12  2027-01-08T07:18:00.000Z  head1   steaming  #3 #5 #9     +0.0            +0.00     -

The morning log is too short for this report, since it compares none of its shots.

Another shot can be a shot's *peer* if:
- It's undisturbed, and on the same head.
- It starts at most `--peer-window` (2h) before or after this one starts.
- Both have a pre-wet phase, or neither has.
- Its pulses differ from this shot's by at most a tenth of this shot's.

The peers are the five of these whose starts are nearest, or all if there are fewer. The earlier wins
a tie. A shot is *compared* if it has at least three peers and its idle is known. Its *differences*
are its seconds, extraction flow and temperature, each minus its peers' median.

A shot's *causes* are the kinds of action that overlapped it, any unexplained flow that did, and a
long idle before it. Compared shots with just the same causes share a row, such as "steaming +
refill", which gives the median of each difference. "low" and "high" are the ends of its flow
differences, once a quarter of them (rounded down) is dropped from each end. The row "undisturbed"
shows the ordinary scatter.

The worst shots are the `--worst` (10) compared shots, from all heads, that have a cause and the
largest difference, of either sign. `--worst-by` chooses it: `flow` (the default), `seconds` or
`degrees`. Shots and peers keep their numbers from the usual report.

Peers are matched by water, since the log doesn't name a recipe. So a disturbance that changes a
shot's water may leave it with no peers, or with another recipe's.

## A stretch of time
`--from` and `--until`, alone or together, limit either report to a *stretch*. It includes `--from`
and leaves out `--until`, which must be later. Write each time as in the log, with any offset:

    tmp/main --from 2027-01-08T08:05:00+01:00 --until 2027-01-08T08:10:00+01:00 examples/morning.log

- The actions are those that start in the stretch, with their numbers and lines from the whole log's
  report. The shots' sections, medians, peers, effects and worst shots come from just those.
- A shot's own section is the same as in the whole report. So its idle, or something that overlapped
  it, may be outside the stretch.
- The unexplained pulses are those reported in the stretch.
- The totals count those actions and unexplained pulses. Their last row, "in the stretch", gives all
  the pulses that were reported in it, and the other rows' pulses add up to that.
- An action is counted whole, where it starts. So two rows follow "unexplained", each with no count,
  and left out if it's zero. "from earlier actions" gives the pulses reported in the stretch for
  actions that started before it. "after the stretch" gives, as a negative figure, those reported
  from `--until` on for actions that start in it.

The whole log is still read, so a damaged or out-of-order line is refused wherever it is.

## What it recognizes
An *opening* is the time from a valve's opening to its closing. A *push* is a time when a head's valve
is open and the pump is running. A push is judged by its flow in its last few seconds, unless a late
neighbor may have slowed them. It's *free* if the water ran as in a rinse, *blocked* (a *stall*) if
the water stopped, and otherwise *slow*. A *neighbor* is another outlet that is in use at the time.

| Action | How it's known |
|-|-|
| shot | A push of 10 s or more ends with slow flow, and more than `--blind-ml` (25) passes while the valve is open. Any pre-wet and soak are part of it, and a short shot counts its pre-wet's water too. |
| rinse | The flow ends at `--free-flow` (4.5 ml/s) or more, measured either way that "Rinses" gives. |
| blocked | One push of 3 s or more ends below 0.3 ml/s. |
| cleaning | Two or more pushes do, with rests of up to 30 s. The pushes of a tight row count as blocked too. |
| steaming | A wand's valve is open. Or, shown as `wand?`, the boiler falls by 1.5 °C at 0.1 °C/s or faster, and no refill or logged wand explains it. |
| refill | The refill valve is open. |
| unclear | A head's valve opened, and none of these fits. |

A soak may last 60 s with the valve open, or `--longest-soak` (10s) with it closed. A shot is
undisturbed if no other action or unexplained flow overlapped it, and its head had rested for less
than `--long-idle` (10m).

### Rinses
A push's *closing flow* is the water reported in its last third, up to 3 s, or in all of a push of
under 3 s, divided by that time. A push that isn't blocked is *free* if that reaches `--free-flow`.
But a push may end between two reports. So it's also free if a report came in its last 0.5 s, and the
reports that give its closing flow reach `--free-flow` over the time that they cover. That runs from
the report before them, or the push's start if later, to the last of them. This also applies as a
late neighbor opens. Stalls and tight pushes go by the closing flow alone. The limits are:
- A flow within about a pulse of `--free-flow`, over that time, can go either way. So a rinse that
  slow may still be served as coffee, and a shot that fast may be a rinse.
- A rinse can still be missed if it ends before its first report, or if its meter reports less than
  twice a second.
- A pre-wet that runs freely is a rinse by this measure too, so a closed soak after it is kept only
  as "Pre-wets and closed soaks" says for those.

### Pre-wets and closed soaks
If the valve closes for a soak, the openings on each side are one shot when the first is the second's
*pre-wet*. That depends on what the second one meets.

An opening meets a *wet puck* if its first push is a slow one of 10 s or more, starts at most 2 s
after the valve opens, and has no rush. A rush is 3 s worth of `--free-flow` by the end of the push's
third second, counting any water that came before the pump.
- An opening before a wet puck is its pre-wet, unless it ran freely, passed more than `--blind-ml`
  and ended over 3 s earlier.
- Before any other puck it's a pre-wet only if it passed at most `--blind-ml`, and either ran slowly
  or ended within 3 s.
- Either way, a pre-wet passes at most twice `--blind-ml`, and ends at most `--longest-soak` earlier.
- A blocked push may be a pre-wet, but no push of a tight row is. Nor is the end of a series of
  blocked or slow openings.
- The opening after the soak has to pass more than `--blind-ml` by itself, unless the two make a short
  shot.

The limits are:
- If the pump starts over 2 s after the valve opens, or with a rush, the puck is taken to be dry, and
  the soak may be split.
- A shot has only one pre-wet with the valve closing. With two, the soak is split or the shot is
  lost.
- On a machine that starts every shot gently, a small rinse just before a shot is taken for its
  pre-wet. So is a shot of at most twice `--blind-ml`, which makes two coffees within
  `--longest-soak` one. `--longest-soak 0s` prevents that.
- That can happen on any machine if a neighbor slows a shot's fill, since a dry puck then looks wet.

### Short shots
An opening that falls short of a shot only by its water is a shot, together with the opening before
it, when all of these hold:
- It meets a wet puck, and the opening before it would be its pre-wet.
- That pre-wet was open for less than 10 s, and had no blocked push.
- Together they passed more than `--blind-ml`.
- It wouldn't itself be the pre-wet of a third opening, which meets a wet puck and is a shot by its
  own water. If it would, those two are the shot, and the first is listed by itself. So a real short
  shot is lost if a gently starting one follows within `--longest-soak`.

A short shot ends with its second opening, which is then no part of what follows.

A short shot is still missed if its valve closes after a pre-wet of 10 s or more, or one that
stalls, or if it starts again with a rush. Those look like cleaning. The other way round, a brief
push and then a long one against a blind basket are listed as a shot if they meet these rules, which
takes a basket that leaks, or that is still filling in the long push's last 3 s.

### Leaking baskets
A stall is read from whole pulses, and a push's last 3 s can catch one more than their share. So one
is left out if any report in that time was a *drip*, which brought less than 0.3 ml/s for the time
that it took. At 0.5 ml a pulse, 3 s of steady weeping at up to 0.25 ml/s is a stall, a steady flow
from 0.34 ml/s usually isn't, and those between can go either way. One of up to about 0.45 ml/s can
still be read as a stall, and its shot lost, if the reports come each 0.35 to 0.45 s or the push
lasts only about 3 s. A coarser meter needs longer to show a stall.

A basket that leaks faster is known by its rhythm. A push is *tight* if it lasts 5 to 20 s, and its
closing flow, counting every pulse, is at most 1 ml/s.
Three or more of a head's pushes in a row make a *tight row* if all are tight, and each starts at
most 15 s after the last ended, in one opening or several. A push of under 5 s is passed over: it
doesn't break a row and isn't part of it, so the 15 s are between the tight pushes. Those all count
as blocked, whatever the rules for soaks and neighbors say, and none is a pre-wet. This has limits
both ways:
- Outside a tight row, 0.3 ml/s decides, so a basket that leaks more, or is still filling as the push
  ends, looks like coffee. That's so if there are only two pushes, or if they're longer, further
  apart or leak over 1 ml/s. Such a push is listed as a shot if it lasts 10 s or more and its opening
  passes more than `--blind-ml`. So set `--blind-ml` to cover all that a head takes in during one
  opening of such a cycle, leak included.
- Real coffee in a tight row is lost: three short, slow shots in quick succession, one just before or
  after two backflushes, or a recipe of three tight pushes. A quick rinse or pre-wet between them
  doesn't save it. An opening is never split, so an extraction in the same opening as such a push is
  listed with the cleaning.
- A neighbor can still break a row, by making a push last over 20 s, or by adding one of 5 s or more
  that isn't tight. It can also complete a row, by pumping for 5 s or more in the open soak of a
  short, slow shot.

### Stalls beside a neighbor
A pre-wet may end with the water stopped. Any later blocked push in that opening rules out a shot,
unless another head or the refill was open in its first 0.5 s, and so may have started the pump. That
excuses a stall before or after an extraction in the same opening. For the phases, the pump counts as
off during one that follows the last extraction. The log doesn't say who started the pump, so:
- In an opening with three or more blocked pushes, a stalled pre-wet included, none is excused. A
  real shot that a busy neighbor stalls so often is listed as cleaning.
- One or two stalls and a slow push beside an open neighbor can be a shot, even if they were
  cleaning.
- A shot whose pre-wet stalls is listed as blocked or cleaning if a neighbor's pump ran and stopped
  earlier in that opening, since the pre-wet is then not its first push.

### Late neighbors
Another head or the refill is a *late neighbor* of a push if its valve opened after the push began,
and that opening overlaps the push's last 3 s. A wand is never one. For each, the push is also judged
as if it had ended when that valve opened, with the water that its own opening had passed up to and
including that moment.
- If it was then flowing freely, and had passed more than twice `--blind-ml`, it counts as free.
- Otherwise, a push that ends blocked counts as slow if it had then lasted 10 s or more, was flowing
  slowly, and had passed more than `--blind-ml`.

Any one late neighbor is enough, and the first rule wins. Neither holds in a tight row. Times,
phases and volumes still cover the whole action. These signals can't settle every case:
- A shot that a neighbor starves from before its tenth second to its end is still listed as blocked.
  So is one that is starved before its opening has passed more than `--blind-ml`, even a short shot
  whose pre-wet would make up the rest.
- So is one whose neighbor closes and opens again, or hands over to another, while it's starved. Only
  an opening that reaches the push's last 3 s counts, and the flow had stopped before that one began.
- A rinse that is slowed before it has passed more than twice `--blind-ml` is judged by its end, and
  may be listed as a shot.
- A neighbor that was already open when the push began excuses nothing by these rules. So two heads
  that are rinsed together for 10 s or more, and each get less than `--free-flow`, are two shots.
- A push that had shown enough is a shot even if it then choked by itself, or was against a blind
  basket that leaked enough to look slow and to pass more than `--blind-ml`.
- A shot that is still rushing as a late neighbor opens, past twice `--blind-ml`, is listed as a
  rinse.

### The main push
A shot's *main push* is the one that makes its coffee. It's the longest slow one of 10 s or more that
ends with over twice `--blind-ml` passed, or else the last slow one of 10 s or more. The pushes before
it are shown as pre-wets, and those after it as more extraction.

That's so whoever started the pump. If another outlet starts it during an open soak, and stops it
before the soak ends, that time is shown as more pre-wet. After the last extraction, its pumping is
shown as more extraction if it's too short to be a stall. The limit is:
- If a neighbor keeps the pump running straight on from a shot's own pumping, and the shot's valve
  stays open, that time counts as extraction. Five such seconds turned 1.50 ml/s into 1.27.

### Fills
The main push's *steady flow* is 1.25 times its mean flow, or half `--free-flow` if that's more.
Within its first half, take the time, from its start or a report to a later report, in which the water
gains most on the steady flow. Reports with the same time count as one, and one just halfway through
the push is in its first half. The earliest end wins a tie. If that gains at least 1 ml and two
pulses' worth, the fill lasts from the push's start to that time's end. Otherwise there's none. The
limits are:
- A fill that is slowed to about the steady flow, or past the push's first half, is counted as
  extraction, in whole or in part. A neighbor that slowed it may then seem to speed the shot up.
- A puck that runs fast early on, or before a neighbor starves it, can have that time counted as its
  fill. So can any slow time before a late rush.

### Soaks beside a neighbor
If a neighbor's pumping runs into the main push, only the meter shows an open soak. Take a wait of 3 s
or more between two successive reports of one opening, which begins with the shot at no more than
`--blind-ml`, and ends in its main push. The part of that push from the wait's start until 0.5 s
before its end is a soak, if another head or the refill was open during any of it. Only the last such
soak counts. Pumping before it is pre-wet, and the rest is the main push, in which any fill is found.
A soak that began before the main push, and runs on into it, is shown as one phase. All of this changes
only the phases and what's worked out from them, peers included. The limits are:
- A soak that a neighbor pumps through is still counted as fill or extraction if it's briefer, begins
  with more water passed, or comes before its opening's first report. Water that the neighbor pushes
  into the puck can hide it too.
- A shot that stalls that early beside a neighbor is shown with a pre-wet and a soak that nobody
  meant, and so gets other peers.
- The soak's end is taken from the meter, so it can be out by the time that a pulse takes to come.

### Lost lines
After a lost "open", an outlet's pulses are unexplained, and they stay so. But a shot counts as
overlapped if more than 5 ml of another outlet's unexplained pulses are reported after its start, up
to and including its end. It gets a line for each such outlet, and is in the medians' "overlapped"
and "with unexplained":

    overlapped 50.0 ml of unexplained flow on head2

Outlets aren't added together, and such flow excuses no stall. A lost "closed" still joins two shots
that are under a minute apart, or two minutes beside a busy head, since a repeated "open" changes
nothing. Other lost lines give a wrong answer with no warning too:
- Unexplained water doesn't end a head's idle. So after a shot whose "open" was lost, the next may be
  said to follow a long one.
- A wand whose "closed" is lost steams until it next closes, and overlaps every shot in that time.
- If the "pump on" after an open soak is lost, the shot may be listed as a rinse. If the "pump off"
  before it is, the soak is counted as extraction, and the shot may still be "undisturbed".

Lost "closed" lines can also make the program slow, as "Time and memory" says.

### Thermometers
Steaming that no wand's valve shows is known only from the boiler's samples, so:
- It's missed during a refill and for 5 s after, and while the heater holds the boiler level. A shot
  in that time may be "undisturbed".
- One faulty sample, 2 °C off, can be listed as steaming, and disturb a shot.
- Sparse samples stretch it. With one a minute, 20 s of steaming can be listed as 60 s, and overlap a
  shot that began after it ended.

A shot's temperature is the plain mean of its head's samples. So one faulty sample pulls it, and a
head that logs only changes gives too much weight to the times when it was changing.

## The checks in detail
Most of the proofs say that the code follows the rules above, which are stated again for that in
[push_rules.stet](src/push_rules.stet), [row_rules.stet](src/row_rules.stet),
[shot_rules.stet](src/shot_rules.stet), [idle_rules.stet](src/idle_rules.stet),
[cause_rules.stet](src/cause_rules.stet) and [peer_rules.stet](src/peer_rules.stet). They hold
whenever the analysis finishes, with these limits:
- They begin with the valves' openings, the pump's runs and the meters' readings, and end before the
  report is worded. That the report gives each step your options, and all of the last step's results,
  is only tested.
- "Flow" in them means the pulses that were *reported* in a time, divided by its length. If that time
  begins or ends between two reports, the real flow may be above or below it. That a steady rinse is
  known whatever its meter's clock, within the limits in "Rinses", is only tested.
- Which actions are shots is proved. Telling the other kinds apart, and finding steaming from the
  boiler's temperature, are only tested. The overlaps, idles, causes and totals rely on both.
- No proof says that the rules suit a real machine.

**Proved:**
- **Pulses.** Each report of pulses in the log goes to exactly one action or to the unexplained
  list, under the outlet whose meter gave it. Which opening takes it is only tested.
- **Pushes.** Each is judged from its reported flow just as the rules say, including those for late
  neighbors and for a neighbor that pumps during a soak or after the extraction.
- **Blocked pumping.** In a shot, a push can end in a stall only if it's the very first, or if
  another head or the refill was open during it. None of a shot's openings has three blocked pushes,
  even excused ones. Every shot passed more than `--blind-ml`, and had water still moving 10 s or
  more into a push. A basket that leaks can meet all of that: see "Leaking baskets".
- **Tight rows.** They're found just as the rule says, whatever brief pushes come between. Each of
  their tight pushes counts as blocked, and no shot holds one of them.
- **Shots.** An action is a shot just when its openings make one by the rules. An opening that is a
  shot by itself is always in one, on its own head. Two openings are in one shot only if the first
  could be the second's pre-wet. No shot holds another head's opening, or one that went over 2
  minutes without a pulse.
- **Soaks.** An opening is never split, so a soak with the valve open stays within it. If the valve
  closes, a pre-wet and its extraction are one shot, with two exceptions. The pre-wet may join the
  opening before it instead, in another shot or in a series of blocked or slow openings. And a short
  shot never takes the pre-wet of a full shot that meets a wet puck.
- **Phases.** A shot's phases join end to end from its start to its end, and each lasts some time.
  Each has just the pulses that were reported in its time, and the last takes the late ones. Their
  names, and where one gives way to the next, are only tested. That includes finding a fill, and a
  soak beside a neighbor.
- **Overlaps.** The actions are in order of time. A shot lists every other action whose valve was
  open during it, and no others. It also lists just the other outlets that had over 5 ml of
  unexplained pulses during it, each with those pulses. How long an overlap lasted is only tested.
- **Idles.** A shot's idle is the one that the rules give. It's short only if the head's last pulse
  came less than `--long-idle` plus one minute before the shot.
- **Undisturbed shots.** A shot is undisturbed just when it has none of those overlaps and its idle
  was short. A head's undisturbed medians are taken from all such shots on that head, and no others.
  Working out a median, and who is in the other groups, are only tested.
- **Peers.** A shot's peers are just those that the rules give. So it's compared only with
  undisturbed shots on its own head, and never with itself. It's compared just when it has three or
  more and its idle is known. Which shots have a pre-wet phase, and working out the differences from
  those peers, are only tested.
- **Effects.** A compared shot has just the causes that the rules give, and none only if it's
  undisturbed. Every shot is counted in exactly one row, on its own head, so the rows add up to the
  coffee served. The order of the causes and the rows, a row's other figures, and the choice and
  ranking of the worst shots are only tested.
- **Stretches.** No shot that starts outside the stretch is in a median or is a peer. For each kind
  of action, the totals count just those that start in it, with all of their pulses. So the shots and
  pulses of the coffee served until any moment, and from it, add up to the whole log's. Which actions
  and unexplained pulses are listed is only tested.
- **Totals.** For the whole log or any stretch, the actions' pulses, the unexplained ones, those from
  earlier actions and those after the stretch add up to the pulses reported in it. Each of these
  figures is the one that its row describes. Printing the rows is only tested.

**Only tested,** on made-up logs, besides what's named above: reading the log and the options,
finding the openings and the pump's runs (only their order is proved), an action's start and end,
the volumes, flows and temperatures that are reported, and everything that's printed. The tests
include plain models of the openings, late neighbors, overlaps, unexplained flow, the medians' groups,
the peers, the effects, fills and stretches, generated shifts on three heads, generated soaks,
phases, backflushes, rinses, line ends and boiler sensors, jumbled events and a log of two million
lines.

No rule is left to a check at run time, except that the reader refuses a damaged or out-of-order
line. It isn't proved that the program never panics. No log from a real machine has been tried, so
the thresholds, which come from typical café machines, are unchecked.

## The code and its tests
Run `stet test --scripts` for the tests, and `stet prove` for the proofs. In src/, a log passes
through these files in this order:

| Files | Job |
|-|-|
| main, events | Read the options and the log. |
| history | Finds each valve's openings, the pump's runs and the meters' readings. |
| rows, pushes, openings | Find the tight rows, judge each push, and then judge each whole opening. |
| actions, steam, strays, timeline | Group the openings into actions, beside the unexplained pulses. |
| phases, neighbors, idle, shots | Divide each shot, and find what overlapped it and its idle. |
| causes, compare, peers, effects, totals | Work out the medians, the effects and the totals. |
| report | Words the reports. |

Each topic's tests are in one .tests file, whether they call a function or run the whole command. It
has the name of the code's file, except for blind_baskets, late_neighbors, stalls, neighbor_soaks,
lost_lines and effects_model. src/testing/ has the helpers that they share. The scripts in test/ run
the built program, on this page's examples and on a large log.

The files whose names end in _rules, and the tests' plain models, repeat the code on purpose. Never
merge one with the code that it checks, or one slip would change both.
