# Notes

## Open questions
- **What does a real log look like?** SPEC.md gives no format, and came with no logs. README.md
  defines a plain one. The thresholds there come from typical café machines, and need checking
  against real logs.
- **Does each head have its own flow meter?** We assume so, and that it sits after the pump's bypass,
  so that it stops when the outlet is blocked. One meter for all heads couldn't say whose pulse is
  whose.

## Rules that must always hold
1. Every flow meter pulse is assigned to one action or listed as unexplained: never both, never
   twice and never dropped.
2. Repeated pumping against a blocked outlet is never counted as coffee served.
3. Simultaneous shots on different heads stay separate, even though they share a pump run.
4. A deliberate soaking pause stays within its shot.
5. A shot's phases cover all of its time and all of its water, once.
6. A shot that overlapped other work, or followed a long idle, is never counted as undisturbed.
