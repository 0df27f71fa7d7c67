# Reviews
Both bugs below have since been fixed, and so has the reprint of a canceled job that got `OK`.

## 2027-01-08, at 45bcac3
One bug, which needs two requests sent together and both replies lost.

### Bug: a repeated `CLEARED` clears a later jam, and its discards stay in the tray
**Input.** From an empty spool, send these and read each reply:

    SUBMIT a 3 1 one-sided stapled
    SUBMIT b 1 1 one-sided
    HELLO 4 2
    NEXT 1
    NEXT 2
    NEXT 3
    NEXT 4
    ACK 3
    JAM 3

The only discard is sheet 4. While it's being removed, sheet 3 is found to be damaged. NOTES.md says to "clear that jam and report another", so send `CLEARED` and `JAM 3 damaged 3` without waiting in between. Let both be carried out, and lose the replies, by dropping the connection or by killing and restarting the server. Connect again, say `HELLO 4 2`, and repeat the two requests.

**Right answer.** The printer gets the second jam's instructions before anything is resent: `RECOVERY keep=0`, `DISCARD tray sheets=1-2 spoiled-set` and `DISCARD tray sheets=3-3 damaged`, as it does when no reply is lost. README.md says that requests can be sent without waiting, and that repeating one after a lost reply is safe, with no exception for `CLEARED`. Rule 7 in NOTES.md says that a lost reply doesn't double a sheet.

**What it did.**

    > HELLO 4 2
    STATUS jammed collected=0 stacked=3 fed=3 requested=4 next=1 shape=4,2
    > CLEARED
    OK
    > JAM 3 damaged 3
    ERR impossible
    > RECOVERY
    ERR running
    > NEXT 1
    SIDE 1 sheet=1 job=a copy=1/1 leaf=1/3 only=1

Nobody was told to remove sheets 1-3, and those instructions can no longer be had. Sheets 1-4 are sent again and both jobs end as `done`, so the tray holds 1 2 3 1 2 3 4, with the damaged set still in it.

### For the owner to decide
README.md or NOTES.md names each of these gaps. I saw each one, and don't count it as a bug.
- **A repeat can act on someone else's job.** `CANCEL c`, a `SUBMIT` of a different job named c, and the same `CANCEL c` remove both jobs. A `SUBMIT` that's repeated after its job is collected queues it again. The last ticket accepts names without ids.
- **A canceled job can't be asked for again under its name until it's collected.** Once `CANCEL b now` has cut a job of 100 sheets to two, the same `SUBMIT` gets `OK sheets=2-3` and queues nothing. Someone who wanted a reprint could take that `OK` for one.
- **A rush just after `CLEARED` can gain nothing.** With a on sheet 1, b on 2-101 and c on 102, two steps, `JAM 0` and `CLEARED` leave `fed=0`. `RUSH c` then gets `OK sheets=102-102`, where the ticket's words give `1-1`. This is the open question in NOTES.md.
- **A jam with damage in a collected job isn't recorded.** It gets `ERR missing`, `STATUS` says `running`, and `NEXT` goes on giving sides.
- **Anyone can take over from the printer, or shut it out.** A second connection's `HELLO` and `CLEARED` cleared the printer's jam. With every connection held, a new `HELLO` got `ERR down`.
- **A saved spool that's cut short after a kill opens at an earlier state.** With half of its journal gone, `stacked` went from 20 to 2, so 18 sheets in the tray would be printed again. The log only says that 54 bytes were removed. After a clean stop, the same cut is refused.

### What else I tried, and found right
- About 2.6 million random requests to the built server, with every reply compared to a separate model that keeps a list of sheets. They mixed all layouts, staples, damage, jams during restarts, cancels, rushes, collections and changes of shape, with about 7,400 kills and restarts.
- Eight clients that submit, cancel and rush at once, while a printer jams 94 times. The final tray matched `SHEET` for all 1,880 sheets.
- Lines of 256 and 257 bytes, a line cut off before its end, CRLF, bad UTF-8, an HTTP request, names such as `now` and `END`, numbers around 2^56, 2^63 and 2^64, and silences just under and over ten minutes.
- 10,000 jobs with the longest names and the most pages and copies, on a printer of 1,000 sheets. A rush, a cancel or a recovery took under 0.1 s, in 30 MB. Hundreds of such rushes in a row grew the data folder to about 1.6 GB before the store shrank it.
- A write that fails, a second server on the same folder, a folder reached by a link or deleted and replaced while in use, a journal that's missing or has a flipped bit, and spools saved by two older builds (2508eec and 9194cda).

## 2027-01-08, a second review, at eacb6a3
One new bug, which needs the network to hold up a connection for as long as it takes to clear a jam. The code hasn't changed since the review above, and its bug is still there.

### Bug: a late `HELLO` and `ACK` from an abandoned connection lose a sheet
**Input.** One printer uses four connections in turn, from an empty spool. I held up the second with a relay.
1. On connection A, send `SUBMIT a 2 1 one-sided stapled`, `HELLO 4 2`, `NEXT 1` and `ACK 1`. Lose the last reply.
2. Open B, and send `HELLO 4 2` and `ACK 1` without waiting in between. The network holds up both lines, so the printer gives up and closes B.
3. Open C, send `HELLO 4 2`, `ACK 1` and `JAM 1`, and throw away sheet 1, as told. Send `CLEARED` and `NEXT 1`. The new sheet 1 is now in the paper path, and the tray is empty.
4. Let B's two lines reach the server.
5. The new sheet 1 jams. `JAM 0` on C gets `ERR replaced`, so open D, call in and repeat it.

**Right answer.** `RECOVERY keep=0`, `DISCARD path sheets=1-1 unacknowledged` and `RESEND sheets=1-1`, as when B's lines never arrive, or when only its `ACK` is late. The printer never acknowledged the new sheet. It did what README.md calls safe after a lost reply, and README.md lets it send requests without waiting. Rule 7 in NOTES.md says that a lost reply or a second connection doesn't lose a sheet. No stranger is involved, so the limit that the network is trusted doesn't cover this.

**What it did,** on D:

    > HELLO 4 2
    STATUS running collected=0 stacked=1 fed=1 requested=2 next=2 shape=4,2
    > JAM 0
    ERR impossible
    > NEXT 1
    ERR step
    > NEXT 2
    SIDE 2 sheet=2 job=a copy=1/1 leaf=2/2 only=2 staple
    > ACK 2
    OK
    > JOB a
    JOB a 2 1 one-sided stapled sheets=1-2 done

A true jam report is refused, and sheet 1 isn't resent. If the printer goes on, the job ends as `done` with only sheet 2 in the tray.

### For the owner to decide
These follow from the rules as they're written. I saw each one, and don't count it as a bug.
- **A long list of jobs can skip one without warning.** With `j1` to `j1002`, each `1 1 one-sided`, `JOBS` ends with j1000 on sheet 1000, and `MORE`. If someone then sends `CANCEL j1`, `JOBS 1001` lists only j1002. Neither list has j1001, which was queued all along.
- **Emptying a full spool from the front takes minutes.** Canceling 10,000 one-page jobs in the order that `JOBS` lists them took 195 s, against 0.8 s from the back. On average, even the first thousand took under 0.04 s each.
- **A burst of cancels and rushes holds up the printer.** With 10,000 jobs queued, a `NEXT` waited about 2 s behind 30 that were sent at once, and 25 s behind 400. So "well under a second" is true only of one at a time. None was refused, and `STATUS` was answered at once.
- **A mistaken report of damage can't be taken back.** With 3,000 unstapled one-page copies in the tray, `JAM 3000 damaged 1` discards them all. `CANCEL a now` leaves all 3,000 to be redone, and a rushed job waits behind them.

### What else I tried, and found right
- A model printer with its own paper and page layouts, which sends its requests in batches and repeats those that weren't answered. Connections were dropped or left open, and the server was killed or stopped, with requests in flight. The tray was right in all of about 6,000 runs, with 37,000 jams and 41,000 restarts. It never sent `CLEARED` and `JAM` together, and always waited for the reply to `HELLO`, so it avoided both bugs.
- A jam near the end of a stapled set of 25,000 sheets, with a loop of 999, and its whole restart, far past the 1,000 sides that are listed.
- Full spools saved by the builds from just before the last two tickets (36e422c and 05a2d71), while printing, jammed and restarting, after a kill and after a clean stop. The older build could then open each one again.
- 10,000 requests in one write, followed by a half-close or a blank line. Also a request sent a byte at a time, paths and URLs as names, signs and other scripts' digits in numbers, and a byte order mark.
- 200 clients that ask for the longest replies and never read them, and bursts of rushes and cancels under a memory limit of 48 MB.
- A data folder that holds other files, and one spool's folder inside another's.
