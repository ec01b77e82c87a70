Actions
       start                     outlet  action               seconds  pulses  line
  #1   2027-01-08T07:00:20.000Z  head1   rinse                    3.1      50     3
  #2   2027-01-08T07:00:30.000Z  head1   shot                    30.9     119    16
  #3   2027-01-08T07:00:45.000Z  head2   rinse                    2.6      36    54
  #4   2027-01-08T07:01:35.000Z  head2   shot                    34.9     119   106
  #5   2027-01-08T07:02:30.000Z  head1   shot                    31.4     120   187
  #6   2027-01-08T07:03:35.000Z  head1   shot                    29.4     121   268
  #7   2027-01-08T07:04:50.000Z  head1   shot                    31.4     119   344
  #8   2027-01-08T07:05:01.000Z  head2   shot                    37.1     119   374
  #9   2027-01-08T07:06:20.000Z  head1   shot                    30.6     118   508
  #10  2027-01-08T07:06:26.000Z  wand?   steaming                22.0       0   528
  #11  2027-01-08T07:07:30.000Z  head1   shot                    34.6     122   621
  #12  2027-01-08T07:07:41.000Z  refill  refill                   7.0       0   652
  #13  2027-01-08T07:08:40.000Z  head2   shot                    34.4     121   725
  #14  2027-01-08T07:10:00.000Z  head2   cleaning (5 pushes)     67.0     142   805
  #15  2027-01-08T07:11:30.000Z  head2   rinse                    5.0      82   865
  #16  2027-01-08T07:21:00.000Z  head1   shot                    28.9     119   893

Shot #2 on head1 at 2027-01-08T07:00:30.000Z: 30.9 s, 59.5 ml
  phase       from  seconds    ml  ml/s    °C
  fill         0.0      3.0  19.5  6.50  92.6
  extraction   3.0     27.9  40.0  1.44  92.6
  overlapped #3 rinse on head2 for 2.6 s (extraction): 1.15 ml/s during it, 1.47 otherwise
  too near the log's start to tell if it followed an idle

Shot #4 on head2 at 2027-01-08T07:01:35.000Z: 34.9 s, 59.5 ml
  phase       from  seconds    ml  ml/s    °C
  pre-wet      0.0      2.5  18.0  7.20  93.0
  soak         2.5      5.0   0.0  0.00     -
  extraction   7.5     27.4  41.5  1.51  93.1
  too near the log's start to tell if it followed an idle

Shot #5 on head1 at 2027-01-08T07:02:30.000Z: 31.4 s, 60.0 ml
  phase       from  seconds    ml  ml/s    °C
  fill         0.0      3.0  19.5  6.50  92.7
  extraction   3.0     28.4  40.5  1.43  92.6
  undisturbed

Shot #6 on head1 at 2027-01-08T07:03:35.000Z: 29.4 s, 60.5 ml
  phase       from  seconds    ml  ml/s    °C
  fill         0.0      3.0  19.5  6.50  92.6
  extraction   3.0     26.4  41.0  1.55  92.6
  undisturbed

Shot #7 on head1 at 2027-01-08T07:04:50.000Z: 31.4 s, 59.5 ml
  phase       from  seconds    ml  ml/s    °C
  fill         0.0      3.0  19.5  6.50  92.7
  extraction   3.0     28.4  40.0  1.41  92.6
  overlapped #8 shot on head2 for 15.4 s (extraction): 1.43 ml/s during it, 1.38 otherwise

Shot #8 on head2 at 2027-01-08T07:05:01.000Z: 37.1 s, 59.5 ml
  phase       from  seconds    ml  ml/s    °C
  pre-wet      0.0      2.5  15.0  6.00  93.0
  soak         2.5      5.0   0.0  0.00     -
  fill         7.5      1.0   4.5  4.50     -
  extraction   8.5     28.6  40.0  1.40  93.1
  overlapped #7 shot on head1 for 20.4 s (pre-wet, soak, fill, extraction): 1.05 ml/s during it, 1.64 otherwise

Shot #9 on head1 at 2027-01-08T07:06:20.000Z: 30.6 s, 59.0 ml
  phase       from  seconds    ml  ml/s    °C
  fill         0.0      3.0  19.5  6.50  92.5
  extraction   3.0     27.6  39.5  1.43  92.0
  overlapped #10 steaming on wand? for 22.0 s (extraction)

Shot #11 on head1 at 2027-01-08T07:07:30.000Z: 34.6 s, 61.0 ml
  phase       from  seconds    ml  ml/s    °C
  fill         0.0      2.5  18.5  7.40  91.9
  extraction   2.5     32.1  42.5  1.32  92.1
  overlapped #12 refill for 7.0 s (extraction): 0.79 ml/s during it, 1.47 otherwise

Shot #13 on head2 at 2027-01-08T07:08:40.000Z: 34.4 s, 60.5 ml
  phase       from  seconds    ml  ml/s    °C
  pre-wet      0.0      2.5  18.5  7.40  93.0
  soak         2.5      5.0   0.0  0.00     -
  extraction   7.5     26.9  42.0  1.56  93.1
  undisturbed

Shot #16 on head1 at 2027-01-08T07:21:00.000Z: 28.9 s, 59.5 ml
  phase       from  seconds    ml  ml/s    °C
  fill         0.0      3.0  20.0  6.67  95.8
  extraction   3.0     25.9  39.5  1.53  93.7
  followed an idle of 12.9 min

Medians on head1 (+/- against undisturbed)
                   shots  seconds          ml        extraction ml/s           °C
  undisturbed          2     30.4        60.3                   1.49         92.6
  overlapped           4     31.1  +0.7  59.5  -0.8             1.42  -0.07  92.3  -0.3
    with shot          1     31.4  +1.0  59.5  -0.8             1.41  -0.08  92.6  +0.0
    with rinse         1     30.9  +0.5  59.5  -0.8             1.44  -0.05  92.6  +0.0
    with steaming      1     30.6  +0.2  59.0  -1.3             1.43  -0.06  92.1  -0.5
    with refill        1     34.6  +4.2  61.0  +0.7             1.32  -0.17  92.1  -0.5
  after idle           1     28.9  -1.5  59.5  -0.8             1.53  +0.04  94.1  +1.5
  idle unknown         1     30.9  +0.5  59.5  -0.8             1.44  -0.05  92.6  +0.0

Medians on head2 (+/- against undisturbed)
                shots  seconds          ml        extraction ml/s           °C
  undisturbed       1     34.4        60.5                   1.56         93.1
  overlapped        1     37.1  +2.7  59.5  -1.0             1.40  -0.16  93.1  +0.0
    with shot       1     37.1  +2.7  59.5  -1.0             1.40  -0.16  93.1  +0.0
  idle unknown      1     34.9  +0.5  59.5  -1.0             1.51  -0.05  93.1  +0.0

Unexplained pulses
  start                     outlet  seconds  pulses  first line  last line
  2027-01-08T07:15:00.000Z  head2       6.5       3         885        887

Totals
                        count  pulses     ml
  shot (coffee served)     10    1197  598.5
  rinse                     3     168   84.0
  cleaning                  1     142   71.0
  blocked                   0       0    0.0
  steaming                  1       0    0.0
  refill                    1       0    0.0
  unclear                   0       0    0.0
  unexplained                       3    1.5
  in the log                     1510  755.0
