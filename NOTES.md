# Notes

## Rules that must always hold
1. Once I've removed the listed discards, the tray holds every sheet that was asked for and not
   canceled, exactly once and in order.
2. A sheet that was printed on only one side is thrown away and redone in full.
3. A spoiled stapled set restarts from its first sheet.
4. A jam costs me no more paper than it has to, and exactly what I threw away is resent.
5. Every page is in each copy once, and reads in order, even when a booklet is folded. Only a cancel
   with `now` leaves me part of a copy, which lacks just the pages of the sheets that it lost.
6. The printer is never given more sheets than it holds, and is never left stuck.
7. A lost reply, a second connection or a crash of the server doesn't lose or double a sheet,
   unless I repeat a request for a job that has already been collected or removed.
8. A cancel or a rush never drops a begun sheet, changes its number, pages or staple, or changes a
   jam's instructions.
9. A cancel never costs another job a sheet. After a rush, every job has the same pages, copies and
   staples as before, on sheets that stay together, and the other jobs keep their order.
10. A jam is never cleared by a connection that wasn't given its instructions, and a new connection
    can always call in with the same shape, get them and clear it.
11. Once the printer has called in, no older connection can act as the printer again.
12. When `SUBMIT` gets `OK`, the sheets that it names hold every page of every copy that I asked for.

## Other rules
**Jobs**
- Copies are collated, and each starts on a new sheet.
- A booklet is one folded signature, padded at its end to a multiple of four pages.
- A two-sided sheet with a blank back still goes round the duplex loop, and that back is sent.
- By itself, a cancel or a rush has to take well under a second with 10,000 jobs.

**Jams**
- A set is stapled when its last sheet reaches the tray. Even then, a jam spoils it if that sheet
  isn't acknowledged, or if any of its sheets is damaged.
- For jams, a stapled set that a cancel cut short is a set that ends where it was cut.
- A sheet that reached the tray but was never acknowledged is discarded. A printer that knows it's
  good should acknowledge it before it reports the jam.
- Damage to an acknowledged sheet costs the sheets above it, even those of later jobs. Damage to any
  other is listed as `unacknowledged` or `one-side`.
- A jam's instructions never change. To report more damage, clear that jam and report another.
- A report of damage in a collected job gets `ERR missing`, and the spool stays `running` until the
  printer reports the jam without that sheet.
- Nothing can be collected during a jam.

**Connections**
- A dropped connection isn't a jam. The printer calls in again and goes on.
- A connection is closed after ten silent minutes.
