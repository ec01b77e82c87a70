# Reviews
Bugs 1 to 3 of each review below have since been fixed. README.md gives their other findings as
limits.

## 2027-01-09, at febe58b
I ran the built program on made-up logs, with the usual options unless a case says otherwise.

- **Meters that report on their own clock,** every 100 to 500 ms, as README.md allows. This found
  bugs 1 to 3.
- **2,000 random shifts** on two heads, a wand and the refill, half of them with lost lines, each cut
  into two stretches. Nothing panicked, the pulses added up, and the two stretches had just the whole
  log's actions, shot sections and totals.
- **Odd files and options:** empty, cut short, doubled, linked, CR LF, a BOM, a 50 MB comment, the
  program's own report, a full disk, and bad, equal and extreme times, counts and durations. This
  found only bug 4.
- **3.9 million lines,** also with whole kinds of line removed and with very wide limits. Each run
  took under 2 s.

### Bugs, worst first
Times below are in seconds. In each opening, the pump starts and stops with head1's valve.

**1. A steady rinse isn't recognized if it ends between two of its meter's reports, and then it
spoils or loses the next shot.** This is 6 ml/s throughout, reported twice a second:

    2027-01-08T07:00:00.000Z valve head1 open
    2027-01-08T07:00:00.000Z pump on
    2027-01-08T07:00:00.100Z flow head1 1
    2027-01-08T07:00:00.600Z flow head1 6
    2027-01-08T07:00:01.100Z flow head1 6
    2027-01-08T07:00:01.600Z flow head1 6
    2027-01-08T07:00:02.100Z flow head1 6
    2027-01-08T07:00:02.600Z flow head1 6
    2027-01-08T07:00:03.100Z flow head1 6
    2027-01-08T07:00:03.600Z flow head1 6
    2027-01-08T07:00:04.080Z valve head1 closed
    2027-01-08T07:00:04.080Z pump off
    2027-01-08T07:00:04.100Z flow head1 5

It's a rinse, since by README.md its flow ends at 4.5 ml/s or more. The program lists it as unclear.
- Add a shot from 12 to 40, with a report each 0.5 s: six of 7 pulses, and then 2 and 1 by turns.
  That's a rinse, and a shot of 28.0 s and 58.5 ml. The program gives one shot of 40.0 s and 82.5 ml,
  with a pre-wet and a soak that never happened.
- Or add a short shot: a pre-wet from 12 to 16 with 3 pulses each 0.5 s, and an extraction from 21 to
  36 with 1 pulse each 0.5 s. That's a rinse, and a shot of 27.0 ml (NOTES.md's rule 4). The program
  gives one unclear action of 36.0 s, and no coffee served.

All three come out right if the rinse ends 20 ms later, at 4.100, with 6 pulses in its last report.
It's common. Of 1,000 steady rinses of random start and length, with two reports a second, this many
were listed as unclear:

| Length | 5 ml/s | 5.5 ml/s | 6 ml/s | 7 ml/s |
|-|-|-|-|-|
| 1 to 3 s | 711 | 345 | 171 | 29 |
| 3 to 6 s | 250 | 109 | 26 | 0 |

**2. A long, steady rinse is served as coffee.** Open from 0 to 12.1, at 4.75 ml/s throughout, with a
report each 0.45 s of the whole pulses since the last. It's a rinse, since it never falls below
4.5 ml/s. The program lists a shot of 57.0 ml, and itself prints 4.72 ml/s for the extraction. If it
ends at 12.2, it's a rinse. Of 500 such rinses of 12 s, 170 were served as coffee, and 81 with a
report each 0.4 s. With one each 0.5 s, no rinse of 10 to 15 s at 5 ml/s or more was.

**3. A steady fill is cut short, so the extraction's flow is far too high.** Open from 0 to 28, with
a report each 0.4 s: ten of 4 pulses (5 ml/s), and then 1 pulse each (1.25 ml/s). By NOTES.md the
rush is the fill, so that should last about 4 s, and the extraction should be near 1.25 ml/s. The
program gives a "fill" of 0.8 s at 2.67 ml/s, and an extraction at 1.76. If the same fill is reported
as 2 pulses each 0.2 s, it gives 3.5 s and 1.35.

The error also varies from shot to shot. 500 identical shots (5.5 ml/s for 4 s, then 1.5 for 24 s),
at random starts and with a report each 0.4 s, got extraction flows from 1.52 to 2.09 ml/s. That's
the figure that the medians compare and that ranks the worst shots, and README.md's example of a
refill's effect on it is only 0.30.

**4. A log that crosses a leap second is refused (minor).** These are RFC 3339 times, in order, so
the log should be read. The program exits with 1: "line 4: the time is earlier than the previous
event's".

    2016-12-31T23:59:59.7Z pump on
    2016-12-31T23:59:60.2Z pump off
    2016-12-31T23:59:60.7Z pump on
    2017-01-01T00:00:00.2Z pump off

### Gaps for the owner to decide
Each follows README.md or NOTES.md, and gives a wrong answer with no warning. I saw them all. The
tickets have already accepted most of those in the first two groups.

**Coffee that wasn't served**
- A blind basket that takes 22 ml and leaks 0.6 ml/s, pushed for 12 s, is a shot each time if there
  are only two pushes, or five with rests of 16 s. So are five of 10 s that leak 1.2 ml/s. SPEC.md
  says "never".
- A 7 ml/s rinse that a refill slows to 3.5 ml/s from its fifth second to its twelfth is a shot.

**Coffee that is lost**
- A 19 s ristretto that ends at 0.9 ml/s, 14 s after two backflushes, is cleaning.
- A short shot with two pre-wets, the valve closing after each, is unclear.
- Two gently starting shots of 40 ml, 9 s apart, are one. So are two ordinary ones, 32 s apart, if
  the first one's "closed" is lost.
- A shot that a refill starves from its ninth second is blocked. So is one whose pre-wet stalls, if a
  refill's pump stopped just after the shot's valve opened.

**The wrong cause**
- If a wand's "closed" is lost, the wand steams until it next closes, an hour later in my log. Every
  shot in that time is "overlapped" by steaming. Only a head's opening has a limit.
- If a shot's "open" is lost, its 58.5 ml don't end the head's idle. The next shot, 92 s after that
  water, "followed an idle of 11.4 min".
- The boiler falls at 0.3 °C/s from 85 to 106, with a refill from 90 to 99. A shot at 100 is
  "undisturbed", though the steaming went on into it.
- One boiler sample of 126 °C among steady ones of 124, a second apart, is 3 s of steaming, and
  disturbs a shot. So is one of 122 among samples 5 s apart, for 5 s.

**Wording.** NOTES.md says that a head's first shot isn't undisturbed in a young log. One that starts
90 s after a rinse is. The program seems right there.

## 2027-01-09, at e33f2af
The code is the same as in the review above, whose bugs are still open. I ran the built program on
made-up logs, and looked where that review hadn't.

- **A neighbor at a shot's start, in its soak, or between backflushes,** followed through to the
  medians and `--effects`. This found bugs 1 to 3.
- **Flows just above a stall,** in short pushes and with reports every 250 to 500 ms. This found
  bug 4.
- **1,500 random cleaning cycles** on a sealed basket, among refills. None was served as coffee. With
  a second head added and extreme values of the five machine options, nothing panicked and the pulses
  added up.
- **Lost pump lines, and sparse or faulty thermometers.** See the gaps.
- **Nothing wrong** with meters of 0.05 to 2.5 ml a pulse on a plain shot, times in whole seconds,
  odd spellings of times, numbers and options, or a log read from a FIFO or a name that isn't UTF-8.

### Bugs, worst first
Times are in seconds, and the options are the usual ones. Meters report their whole pulses each 0.5 s
unless a case says otherwise. The pump runs whenever the refill is open, and with a head's valve
unless its times are given.

**1. A neighbor that slows a shot's fill is reported as speeding up its extraction.** On head1, rinse
at 0. Pull shots at 100, 200 and 300, each 6 ml/s for 3 s and then 1.5 ml/s for 28 s. Pull a fourth at
400, with the refill open from 400 to 406, which halves the flow: 3 ml/s for 6 s, and then the same
1.5 ml/s for 28 s. (The refill in README.md's example about halves it too.)

The fill took 3 s longer and the extraction didn't change, so its difference should be about zero. At
no stage was this shot faster than its peers. The program gives it no fill, and says:

    overlapped #6 refill for 6.0 s (extraction): 3.00 ml/s during it, 1.50 otherwise

So the refill seems to have doubled the flow. The medians and `--effects` both give it +0.17 ml/s.
The same refill in mid-extraction gives -0.15, so the two kinds pull one row opposite ways. A rinse on
head2 that slows the fill to 4 ml/s for 4.5 s gives +0.25. This follows NOTES.md's definition of a
fill, but the program's main answer has the wrong sign.

**2. A neighbor's pumping turns a tight row of backflushes into coffee.** Open head1 for 13 s at 0,
22, 44 and 66. Each time the pump starts 1 s after the valve, and the basket takes 7 ml/s for 3 s and
then leaks 0.6 ml/s for 9 s. That's rightly "cleaning (4 pushes)". Now open the refill from 40 to
44.25, and change no pulse.

It's still cleaning, by SPEC.md and NOTES.md's rule 2. The four pushes are as tight and as close as
before, so none of the limits in README.md's "Leaking baskets" applies. The program serves four shots,
104.0 ml, and calls two of them undisturbed. If the refill closes at 43.9, it's cleaning again.

It also happens with the valve held open. Open head1 from 0 to 70, and pump for 10 s at 0, 20, 40 and
60. The first push takes 6 ml/s for 2 s, the others 2 ml/s for 2 s, and each then leaks 0.6 ml/s.
That's cleaning, but with the refill open from 33 to 35 it's a shot of 70.0 s and 43.0 ml.

**3. A soak is counted as extraction if a neighbor's pumping lasts to its end.** On head1, rinse at
0, and pull shots at 100, 200, 300 and 400. Each has its valve open for 41 s: a pumped pre-wet of
6 ml/s for 3 s, a soak of 10 s with no pump or flow, and a pumped extraction of 1.5 ml/s for 28 s.
Open the refill from 405 to 413, and change no pulse.

NOTES.md says "If another outlet starts the pump during an open soak, that time is shown as more
pre-wet". So the last extraction is 28.0 s at 1.50 ml/s, like the others, and that's what the program
gives if the refill closes at 412.5. At 413 it gives 36.0 s at 1.17 ml/s, and lists the shot as the
worst, at -0.33.

With the refill open from 402 to 414, the shot has no pre-wet or soak at all, and loses its peers. Add
bug 1's ordinary shot at 500, 600 and 700, and it's compared with those: +10.0 s and -0.42 ml/s, for a
shot whose pulses are just those of its own recipe.

**4. A steady flow of 0.34 ml/s or more can be taken for a stall, and the shot lost (minor).**
README.md says "a steady flow from 0.34 ml/s isn't" a stall. Both of these are shots, and the program
lists each as blocked, with no coffee served:
- Open from 0 to 33, with 7 ml/s for 3 s and then 0.35 ml/s, and a report each 0.45 s. Ending at 35,
  it's a shot. Of 200 such shots of random length and timing, 80 were lost. With a report each 0.42 s,
  91 were lost at 0.37 ml/s. None was from 0.4 ml/s, or with a report each 0.25 or 0.5 s.
- Open from 0 to 37, with the usual reports. Pump from 0 to 3 at 6 ml/s, from 6 to 9 at 0.4 ml/s
  (pulses at 7 and 8, with the next just short at 9), and from 12 to 37 at 1.5 ml/s. That was lost 41
  times in 200, by where the pulses fell. None was with a second push of 3.5 or 4 s.

### More gaps for the owner to decide
Each follows README.md or NOTES.md, and gives a wrong answer with no warning. I saw them all.

**A neighbor changes the coffee served**
- A refill that slows a fill, as in bug 1, makes a dry puck look wet. A 21 ml rinse that ended 8 s
  earlier is then the pre-wet of an 81 ml shot. Two shots of 45 ml, 9 s apart, become one of 90 ml.
  Both are right without the refill. README.md warns of this only for a machine that starts every
  shot gently.
- A shot that is starved from its 18th second to its end at 30 is kept if one refill does it. It's
  blocked if the refill closes from 24 to 24.5, or if head2 takes over from it.
- A refill can complete a tight row. A ristretto has an 8 s pre-wet that ends at 0.5 ml/s, a 13 s open
  soak, and 19 s at 0.9 ml/s. With a 6 s refill in the middle of its soak, it's cleaning.
- Two heads that are rinsed together for 12 s, and so get only 4 ml/s each, are two shots.

**Lost pump lines,** which README.md's "Lost lines" doesn't mention
- If bug 3's shot, with no refill, loses the "pump on" after its soak, it's a rinse of 41 s and 60 ml.
- If it loses the "pump off" before its soak, its extraction is 1.18 ml/s and not 1.50. It's still
  "undisturbed", so others are measured against it.

**Thermometers**
- Steaming ends when the boiler stops falling. If the heater then holds it level while the steaming
  goes on, a shot in that time is "undisturbed".
- With a boiler sample each minute, 20 s of steaming is listed as 60 s, and "overlaps" a shot that
  began 15 s after it ended.
- A shot's temperature is the plain mean of its samples. A head that logs only changes, and dips from
  93 °C to 89 in the first 6 s of 31, gives 91.0, where the mean over time is 92.6. One faulty sample
  of -127 among thirty of 93 gives 85.9.
