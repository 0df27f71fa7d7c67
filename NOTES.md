# Notes

## Open questions about the spec
None.

## Rules that must always hold
1. Once I've removed the listed discards, the tray holds every sheet that was asked for and not
   canceled, exactly once and in order.
2. A sheet that was printed on only one side is thrown away and redone in full.
3. A spoiled stapled set restarts from its first sheet.
4. A jam costs me no more paper than it has to, and exactly what I threw away is resent.
5. Every page is in each copy once, and reads in order, even when a booklet is folded. A copy that
   I cut short with `now` lacks just the pages of the sheets that it lost.
6. The printer is never given more sheets than it holds, and is never left stuck.
7. A lost reply, a second connection or a crash of the server doesn't lose or double a sheet,
   unless I repeat a request for a job that has already been collected or removed.
8. A cancel never drops a begun sheet or changes its number, pages or staple, and never costs
   another job a sheet.
9. Without `now`, a cancel never leaves me part of a copy.
10. After a rush, every job has the same pages, copies and staples as before, on sheets that stay
    together.
11. After a rush, the other jobs keep their order among themselves.
12. A rush never changes a begun sheet's number, or a jam's instructions.
13. A jam is never cleared by a connection that wasn't given its instructions, and a new connection
    can always call in with the same shape, get them and clear it.
14. Once the printer has called in, no older connection can act as the printer again.
15. When `SUBMIT` gets `OK`, the sheets that it names hold every page of every copy that I asked for.

## Other rules
**Jobs**
- Jobs print in the order that they arrive unless one is rushed, and outlive the server.
- Copies are collated, and each starts on a new sheet.
- A booklet is one folded signature, padded at its end to a multiple of four pages.
- Once a job is collected or removed, its name is forgotten, so a repeated `SUBMIT` queues it anew.

**Cancels**
- A sheet is begun once `NEXT` has given any side of it, even if a jam has since discarded it.
- A job with no begun sheet is removed. Any other ends with the last copy that has a begun sheet, or
  with `now`, at its last begun sheet. A cancel never lengthens a job.
- Later jobs move up, so sheet numbers have no gaps. The sheets that stay are laid out as submitted.
- A stapled set that's cut short gets no staple. For jams it's a set that ends where it was cut.
- A cancel doesn't change a jam's instructions, and every jam's discards are still redone.
- A cancel is saved before it's answered. By itself it takes well under a second with 10,000 jobs.

**Rushes**
- A rushed job follows the last job that has a begun sheet, with all of that job's copies. If the
  spool holds no such job, it goes to the front. The jobs that it passes move back.
- Only a `queued` job can be rushed. One whose begun sheets were all discarded is still `printing`.
- A rush leaves no mark on the job, so a later rush of another job goes ahead of it.
- A rush is saved before it's answered. By itself it takes well under a second with 10,000 jobs.

**Printing**
- A two-sided sheet with a blank back still goes round the duplex loop, and that back is sent.
- A one-sided sheet isn't fed until the duplex loop is empty.
- No new sheet is begun until the discards of every jam so far have all their sides again.
- The printer can't change its shape while it's jammed, holds sheets or has any jam's discards to redo.
- A dropped connection isn't a jam. The printer calls in again and goes on.

**Jams**
- A set is stapled when its last sheet reaches the tray, and any jam before that sheet is
  acknowledged spoils it, even if no paper was moving. A damaged sheet spoils its set too, stapled
  already or not.
- A sheet that reached the tray but was never acknowledged is discarded. A printer that knows it's
  good should acknowledge it before it reports the jam.
- An acknowledged sheet can turn out to be damaged. The sheets above it are then redone too, even
  those of later jobs.
- Damage to a sheet that wasn't acknowledged is listed as `unacknowledged` or `one-side`.
- A jam during a restart resends its own discards, and those of earlier jams that haven't been redone.
- A jam's instructions never change. To report more damage, clear that jam and report another.
- A report of damage in a collected job gets `ERR missing`, and the spool stays `running` until the
  printer reports the jam without that sheet.
- Nothing can be collected during a jam.

**Limits**
- A recovery lists 1,000 sides of its restart sequence, and the rest only come by `NEXT`.
- Jobs have no ids. A name in `CANCEL` or `RUSH` means whichever job has it when the request arrives,
  so a repeat after a lost reply can act on a new job that has taken the name.
- The network is trusted. Anyone can act as the printer, queue billions of sheets, cancel or rush any
  job, or hold every connection so that the printer can't call in.
- A connection is closed after ten silent minutes, `ERR down`, or a line that isn't a command.
