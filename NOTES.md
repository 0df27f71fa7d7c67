# Notes

## Open questions about the spec
- **What spoils a stapled set?** The spec doesn't say. Here a set is stapled when its last sheet
  reaches the tray, and any jam before that sheet is acknowledged spoils it, even if no paper was
  moving. A damaged sheet spoils its set too, stapled already or not.
- **Is a sheet good if it reached the tray but was never acknowledged?** Here it isn't, since the
  server can't know that its back was printed. A printer that knows should acknowledge it before it
  reports the jam.
- **Can an acknowledged sheet turn out to be damaged?** Here it can. The sheets above it are then
  redone too, even those of later jobs, since nobody is asked to slip a sheet into the pile.
- **What does a jam during a restart resend?** Here it resends its own discards, and those of
  earlier jams that haven't been redone. So `RESEND` can name sheets that its `DISCARD` lines don't.
- **Should jobs outlive the server?** Here they do, since a lost job would be missing from the tray.
- **Should a collected job's name be remembered?** Here it isn't, so a `SUBMIT` that's repeated after
  its job was collected prints it again. Remembering it would stop a deliberate reprint by that name.
- **What if a jam's damage is in a collected job?** Here the whole report gets `ERR missing`, and
  the spool stays `running` until the printer reports the jam without that sheet. It could instead
  accept the jam, and discard everything above what was collected.
- **Does a recovery have to list its whole restart sequence?** Here it lists 1,000 sides, and the
  rest only come by `NEXT`. A whole one can have millions.
- **Can every client be trusted?** Here anyone can act as the printer, queue billions of sheets that
  can't be canceled, or hold every connection so that the printer can't call in. The alternative is
  a token for the printer, a way to cancel, and closing idle connections when the server is full.

## Rules that must always hold
1. Once I've removed the listed discards, the tray holds every sheet that I asked for exactly once,
   and in order.
2. A sheet that was printed on only one side is thrown away and redone in full.
3. A spoiled stapled set restarts from its first sheet.
4. A jam costs me no more paper than it has to, and exactly what I threw away is resent.
5. Every page is in each copy once, and reads in order, even when a booklet is folded.
6. The printer is never given more sheets than it holds, and is never left stuck.
7. A lost reply, a second connection or a crash of the server doesn't lose or double a sheet,
   unless I repeat a job that has already been collected.

## Other rules
- Jobs print in the order that they arrive, and can't be canceled.
- Copies are collated, and each starts on a new sheet.
- A two-sided sheet with a blank back still goes round the duplex loop, and that back is sent.
- A booklet is one folded signature, padded at its end to a multiple of four pages.
- A one-sided sheet isn't fed until the duplex loop is empty.
- No new sheet is begun until the discards of every jam so far have all their sides again.
- The printer can't change its shape while it's jammed, holds sheets or has any jam's discards to redo.
- A dropped connection isn't a jam. The printer calls in again and goes on.
- A jam's instructions never change. To report more damage, clear that jam and report another.
- Damage to a sheet that wasn't acknowledged is listed as `unacknowledged` or `one-side`.
- Damage can't be reported in a collected job, and nothing can be collected during a jam.
- The same ticket under the same name is the same job. Once that's collected, the name is free.
- A connection is closed after ten silent minutes, `ERR down`, or a line that isn't a command.
