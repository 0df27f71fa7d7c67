# Notes

## Open questions about the spec
- **What spoils a stapled set?** The spec doesn't say. Here a set is stapled when its last sheet
  reaches the tray, and any jam before that sheet is acknowledged spoils it, even if no paper was
  moving. A damaged sheet spoils its set too, stapled already or not.
- **Is a sheet good if it reached the tray but was never acknowledged?** Here it isn't, since the
  server can't know that its back was printed. A printer that knows should acknowledge it before it
  reports the jam.
- **Can an acknowledged sheet turn out to be damaged?** Here it can. The sheets above it are then
  redone too, even those of later jobs, since nobody is asked to slip a sheet into the pile.
- **Should jobs outlive the server?** Here they do, since a lost job would be missing from the tray.

## Rules that must always hold
1. Once I've removed the listed discards, the tray holds every sheet that I asked for exactly once,
   and in order.
2. A sheet that was printed on only one side is thrown away and redone in full.
3. A spoiled stapled set restarts from its first sheet.
4. A jam costs me no more paper than it has to, and exactly what I threw away is resent.
5. Every page is in each copy once, and reads in order, even when a booklet is folded.
6. The printer is never given more sheets than it holds, and is never left stuck.
7. A lost reply, a second connection or a crash of the server doesn't lose or double a sheet.
