# Reviews

## 2027-01-08, at 45bcac3
One bug, which needs two requests sent together and both replies lost.

### Bug: a repeated `CLEARED` clears a later jam, and its discards stay in the tray
**Input.** From an empty spool, send these and read each reply:

    SUBMIT a 3 1 one-sided stapled
    SUBMIT b 1 1 one-sided
    HELLO 4 2
    NEXT 1
    NEXT 2
    NEXT 3
    NEXT 4
    ACK 3
    JAM 3

The only discard is sheet 4. While it's being removed, sheet 3 is found to be damaged. NOTES.md says to "clear that jam and report another", so send `CLEARED` and `JAM 3 damaged 3` without waiting in between. Let both be carried out, and lose the replies, by dropping the connection or by killing and restarting the server. Connect again, say `HELLO 4 2`, and repeat the two requests.

**Right answer.** The printer gets the second jam's instructions before anything is resent: `RECOVERY keep=0`, `DISCARD tray sheets=1-2 spoiled-set` and `DISCARD tray sheets=3-3 damaged`, as it does when no reply is lost. README.md says that requests can be sent without waiting, and that repeating one after a lost reply is safe, with no exception for `CLEARED`. Rule 7 in NOTES.md says that a lost reply doesn't double a sheet.

**What it did.**

    > HELLO 4 2
    STATUS jammed collected=0 stacked=3 fed=3 requested=4 next=1 shape=4,2
    > CLEARED
    OK
    > JAM 3 damaged 3
    ERR impossible
    > RECOVERY
    ERR running
    > NEXT 1
    SIDE 1 sheet=1 job=a copy=1/1 leaf=1/3 only=1

Nobody was told to remove sheets 1-3, and those instructions can no longer be had. Sheets 1-4 are sent again and both jobs end as `done`, so the tray holds 1 2 3 1 2 3 4, with the damaged set still in it.

### For the owner to decide
README.md or NOTES.md names each of these gaps. I saw each one, and don't count it as a bug.
- **A repeat can act on someone else's job.** `CANCEL c`, a `SUBMIT` of a different job named c, and the same `CANCEL c` remove both jobs. A `SUBMIT` that's repeated after its job is collected queues it again. The last ticket accepts names without ids.
- **A canceled job can't be asked for again under its name until it's collected.** Once `CANCEL b now` has cut a job of 100 sheets to two, the same `SUBMIT` gets `OK sheets=2-3` and queues nothing. Someone who wanted a reprint could take that `OK` for one.
- **A rush just after `CLEARED` can gain nothing.** With a on sheet 1, b on 2-101 and c on 102, two steps, `JAM 0` and `CLEARED` leave `fed=0`. `RUSH c` then gets `OK sheets=102-102`, where the ticket's words give `1-1`. This is the open question in NOTES.md.
- **A jam with damage in a collected job isn't recorded.** It gets `ERR missing`, `STATUS` says `running`, and `NEXT` goes on giving sides.
- **Anyone can take over from the printer, or shut it out.** A second connection's `HELLO` and `CLEARED` cleared the printer's jam. With every connection held, a new `HELLO` got `ERR down`.
- **A saved spool that's cut short after a kill opens at an earlier state.** With half of its journal gone, `stacked` went from 20 to 2, so 18 sheets in the tray would be printed again. The log only says that 54 bytes were removed. After a clean stop, the same cut is refused.

### What else I tried, and found right
- About 2.6 million random requests to the built server, with every reply compared to a separate model that keeps a list of sheets. They mixed all layouts, staples, damage, jams during restarts, cancels, rushes, collections and changes of shape, with about 7,400 kills and restarts.
- Eight clients that submit, cancel and rush at once, while a printer jams 94 times. The final tray matched `SHEET` for all 1,880 sheets.
- Lines of 256 and 257 bytes, a line cut off before its end, CRLF, bad UTF-8, an HTTP request, names such as `now` and `END`, numbers around 2^56, 2^63 and 2^64, and silences just under and over ten minutes.
- 10,000 jobs with the longest names and the most pages and copies, on a printer of 1,000 sheets. A rush, a cancel or a recovery took under 0.1 s, in 30 MB. Hundreds of such rushes in a row grew the data folder to about 1.6 GB before the store shrank it.
- A write that fails, a second server on the same folder, a folder reached by a link or deleted and replaced while in use, a journal that's missing or has a flipped bit, and spools saved by two older builds (2508eec and 9194cda).
