# Reviews

## 2027-01-09, at febe58b
I ran the built program on made-up logs, with the usual options unless a case says otherwise.

- **Meters that report on their own clock,** every 100 to 500 ms, as README.md allows. This found
  bugs 1 to 3.
- **2,000 random shifts** on two heads, a wand and the refill, half of them with lost lines, each cut
  into two stretches. Nothing panicked, the pulses added up, and the two stretches had just the whole
  log's actions, shot sections and totals.
- **Odd files and options:** empty, cut short, doubled, linked, CR LF, a BOM, a 50 MB comment, the
  program's own report, a full disk, and bad, equal and extreme times, counts and durations. This
  found only bug 4.
- **3.9 million lines,** also with whole kinds of line removed and with very wide limits. Each run
  took under 2 s.

### Bugs, worst first
Times below are in seconds. In each opening, the pump starts and stops with head1's valve.

**1. A steady rinse isn't recognized if it ends between two of its meter's reports, and then it
spoils or loses the next shot.** This is 6 ml/s throughout, reported twice a second:

    2027-01-08T07:00:00.000Z valve head1 open
    2027-01-08T07:00:00.000Z pump on
    2027-01-08T07:00:00.100Z flow head1 1
    2027-01-08T07:00:00.600Z flow head1 6
    2027-01-08T07:00:01.100Z flow head1 6
    2027-01-08T07:00:01.600Z flow head1 6
    2027-01-08T07:00:02.100Z flow head1 6
    2027-01-08T07:00:02.600Z flow head1 6
    2027-01-08T07:00:03.100Z flow head1 6
    2027-01-08T07:00:03.600Z flow head1 6
    2027-01-08T07:00:04.080Z valve head1 closed
    2027-01-08T07:00:04.080Z pump off
    2027-01-08T07:00:04.100Z flow head1 5

It's a rinse, since by README.md its flow ends at 4.5 ml/s or more. The program lists it as unclear.
- Add a shot from 12 to 40, with a report each 0.5 s: six of 7 pulses, and then 2 and 1 by turns.
  That's a rinse, and a shot of 28.0 s and 58.5 ml. The program gives one shot of 40.0 s and 82.5 ml,
  with a pre-wet and a soak that never happened.
- Or add a short shot: a pre-wet from 12 to 16 with 3 pulses each 0.5 s, and an extraction from 21 to
  36 with 1 pulse each 0.5 s. That's a rinse, and a shot of 27.0 ml (NOTES.md's rule 4). The program
  gives one unclear action of 36.0 s, and no coffee served.

All three come out right if the rinse ends 20 ms later, at 4.100, with 6 pulses in its last report.
It's common. Of 1,000 steady rinses of random start and length, with two reports a second, this many
were listed as unclear:

| Length | 5 ml/s | 5.5 ml/s | 6 ml/s | 7 ml/s |
|-|-|-|-|-|
| 1 to 3 s | 711 | 345 | 171 | 29 |
| 3 to 6 s | 250 | 109 | 26 | 0 |

**2. A long, steady rinse is served as coffee.** Open from 0 to 12.1, at 4.75 ml/s throughout, with a
report each 0.45 s of the whole pulses since the last. It's a rinse, since it never falls below
4.5 ml/s. The program lists a shot of 57.0 ml, and itself prints 4.72 ml/s for the extraction. If it
ends at 12.2, it's a rinse. Of 500 such rinses of 12 s, 170 were served as coffee, and 81 with a
report each 0.4 s. With one each 0.5 s, no rinse of 10 to 15 s at 5 ml/s or more was.

**3. A steady fill is cut short, so the extraction's flow is far too high.** Open from 0 to 28, with
a report each 0.4 s: ten of 4 pulses (5 ml/s), and then 1 pulse each (1.25 ml/s). By NOTES.md the
rush is the fill, so that should last about 4 s, and the extraction should be near 1.25 ml/s. The
program gives a "fill" of 0.8 s at 2.67 ml/s, and an extraction at 1.76. If the same fill is reported
as 2 pulses each 0.2 s, it gives 3.5 s and 1.35.

The error also varies from shot to shot. 500 identical shots (5.5 ml/s for 4 s, then 1.5 for 24 s),
at random starts and with a report each 0.4 s, got extraction flows from 1.52 to 2.09 ml/s. That's
the figure that the medians compare and that ranks the worst shots, and README.md's example of a
refill's effect on it is only 0.30.

**4. A log that crosses a leap second is refused (minor).** These are RFC 3339 times, in order, so
the log should be read. The program exits with 1: "line 4: the time is earlier than the previous
event's".

    2016-12-31T23:59:59.7Z pump on
    2016-12-31T23:59:60.2Z pump off
    2016-12-31T23:59:60.7Z pump on
    2017-01-01T00:00:00.2Z pump off

### Gaps for the owner to decide
Each follows README.md or NOTES.md, and gives a wrong answer with no warning. I saw them all. The
tickets have already accepted most of those in the first two groups.

**Coffee that wasn't served**
- A blind basket that takes 22 ml and leaks 0.6 ml/s, pushed for 12 s, is a shot each time if there
  are only two pushes, or five with rests of 16 s. So are five of 10 s that leak 1.2 ml/s. SPEC.md
  says "never".
- A 7 ml/s rinse that a refill slows to 3.5 ml/s from its fifth second to its twelfth is a shot.

**Coffee that is lost**
- A 19 s ristretto that ends at 0.9 ml/s, 14 s after two backflushes, is cleaning.
- A short shot with two pre-wets, the valve closing after each, is unclear.
- Two gently starting shots of 40 ml, 9 s apart, are one. So are two ordinary ones, 32 s apart, if
  the first one's "closed" is lost.
- A shot that a refill starves from its ninth second is blocked. So is one whose pre-wet stalls, if a
  refill's pump stopped just after the shot's valve opened.

**The wrong cause**
- If a wand's "closed" is lost, the wand steams until it next closes, an hour later in my log. Every
  shot in that time is "overlapped" by steaming. Only a head's opening has a limit.
- If a shot's "open" is lost, its 58.5 ml don't end the head's idle. The next shot, 92 s after that
  water, "followed an idle of 11.4 min".
- The boiler falls at 0.3 °C/s from 85 to 106, with a refill from 90 to 99. A shot at 100 is
  "undisturbed", though the steaming went on into it.
- One boiler sample of 126 °C among steady ones of 124, a second apart, is 3 s of steaming, and
  disturbs a shot. So is one of 122 among samples 5 s apart, for 5 s.

**Wording.** NOTES.md says that a head's first shot isn't undisturbed in a young log. One that starts
90 s after a rinse is. The program seems right there.
