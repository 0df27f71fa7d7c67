# Paper Jam Recovery Spool

This is a TCP print spool for printer engineers who want to test how a printer recovers from jams. It lays the pages of one-sided, two-sided and booklet jobs onto sheets, and feeds their sides to an invented printer that has several sheets moving at once. After a jam, it says which sheets to throw away and which sides it will resend, so that the tray ends up with every sheet once and in order.

## Running it
Build the server and start it:

    stet build
    tmp/main --listen 127.0.0.1:9100 --data data

The spool is saved in the `--data` folder and outlives the server, so use a new folder for a fresh start.

### An example
In this example you play both the user and the printer, on an empty spool. Connect from another terminal with any line client, such as `nc 127.0.0.1 9100`, and type what follows each `>`.

First, submit a stapled booklet of 11 pages, which takes three sheets. Then call in as the printer, take three sides, and acknowledge that the first sheet has reached the tray.

    > SUBMIT zine 11 1 booklet stapled
    OK sheets=1-3
    > HELLO 4 2
    STATUS running collected=0 stacked=0 fed=0 requested=3 next=1 shape=4,2
    > NEXT 1
    SIDE 1 sheet=1 job=zine copy=1/1 leaf=1/3 front=blank,1
    > NEXT 2
    SIDE 2 sheet=2 job=zine copy=1/1 leaf=2/3 front=10,3
    > NEXT 3
    SIDE 3 sheet=1 job=zine copy=1/1 leaf=1/3 back=2,11
    > ACK 1
    OK

Now report a jam, with sheet 1 on top of the tray. Sheet 2 has only its front, and sheet 1 is in the same stapled set, so both have to be thrown away.

    > JAM 1
    RECOVERY keep=0
    DISCARD tray sheets=1-1 spoiled-set
    DISCARD path sheets=2-2 one-side
    RESEND sheets=1-2
    SIDE 1 sheet=1 job=zine copy=1/1 leaf=1/3 front=blank,1
    SIDE 2 sheet=2 job=zine copy=1/1 leaf=2/3 front=10,3
    SIDE 3 sheet=1 job=zine copy=1/1 leaf=1/3 back=2,11
    SIDE 4 sheet=2 job=zine copy=1/1 leaf=2/3 back=4,9
    END

Say that they're gone, print the booklet again from its first sheet, and take it out of the tray.

    > CLEARED
    OK
    > NEXT 1
    SIDE 1 sheet=1 job=zine copy=1/1 leaf=1/3 front=blank,1
    > NEXT 2
    SIDE 2 sheet=2 job=zine copy=1/1 leaf=2/3 front=10,3
    > NEXT 3
    SIDE 3 sheet=1 job=zine copy=1/1 leaf=1/3 back=2,11
    > NEXT 4
    SIDE 4 sheet=2 job=zine copy=1/1 leaf=2/3 back=4,9
    > NEXT 5
    SIDE 5 sheet=3 job=zine copy=1/1 leaf=3/3 front=8,5
    > NEXT 6
    SIDE 6 sheet=3 job=zine copy=1/1 leaf=3/3 back=6,7 staple
    > ACK 3
    OK
    > JOB zine
    JOB zine 11 1 booklet stapled sheets=1-3 done
    > COLLECT 3
    OK

## The printer and its sheets
There's one printer. It holds `capacity` sheets, of which `duplex` can be in a loop, waiting for their backs. Those two numbers are its *shape*. It takes fronts until the loop is full, and then alternates, so a loop of three gives F1 F2 F3 B1 F4 B2 and so on. No sheet overtakes another, and each job follows the last with no gap.

Sheets are numbered from 1 across all jobs, in the order that they belong in the tray. Each one goes through four stages:
1. It's *requested* when its job is submitted.
2. It's *fed* when the printer takes its first side.
3. It's *stacked* when the printer acknowledges that it's whole and in the tray.
4. It's *collected* when someone takes its job out of the tray.

If a jam discards a sheet, it's fed again under the same number. A sheet is *begun* from the first time that it's fed, even if a jam has since discarded it. Until it's begun, a cancel or a rush can change its number.

## The protocol
A request is one line of up to 256 bytes. A reply is one line too, except that a recovery and a list of jobs run to `END`. A change is saved before it's answered. Requests can be sent without waiting for their replies, but see "Limits" for `HELLO` and `CLEARED`.

Only the printer can send `NEXT`, `ACK`, `JAM` and `CLEARED`. Any connection can send the rest.

### Jobs
| Send | To |
|-|-|
| `SUBMIT name pages copies layout [stapled]` | Queue a job. The reply is `OK sheets=a-b` |
| `JOB name` | See a job, as `JOB name pages copies layout [stapled] sheets=a-b state [canceled]` |
| `JOBS [n]` | See that line for each job that isn't collected, in the order of the tray, leaving out those that end before sheet n. At most 1,000 are listed, and `MORE` says that there are others |
| `SHEET n` | See what goes on a sheet |
| `COLLECT n` | Take the finished jobs up to sheet n, which has to end one, out of the tray |

The words after `SUBMIT` are the job's *ticket*. The layout is `one-sided`, `two-sided` or `booklet`. A name has up to 64 letters, digits, `-`, `_` and `.`. Pages and copies go up to 100,000, and the spool holds 10,000 jobs that aren't collected.

Jobs print in the order that they arrive, unless one is rushed. A job's state is `queued` if none of its sheets is begun, `done` if all are stacked and the current jam discards none of them, and otherwise `printing`.

A `SUBMIT` of a ticket that the spool already holds queues nothing, and gets that job's sheets, unless a cancel has taken any. A different ticket under a name that's in use gets `ERR exists`.

### Cancels
`CANCEL name [now]` takes back sheets that aren't begun.
- A job with no begun sheet is removed, which frees its name and its place. The reply is `OK removed`.
- Any other job ends with the last copy that has a begun sheet. With `now`, it ends at its last begun sheet, which still gets its back. The reply is `OK` and the sheets that it has left.

The sheets that stay are laid out as submitted, so a stapled set that's cut short gets no staple. Later jobs move up. You can cancel during a jam.

A job that has lost sheets is listed as `canceled`, and a `SUBMIT` of its ticket gets `ERR canceled`. To reprint it, use another name or collect it first.

### Rushes
`RUSH name` moves a `queued` job up, to be printed next. The reply is `OK` and the sheets that it has now, or `ERR busy` if it's `printing` or `done`.

The job goes after the last job that has a begun sheet, which is finished first with all its copies. That's usually the one that the printer is on, but after a jam it can be a later one that has discards to redo. If the spool holds no such job, the rushed job goes to the front.

The jobs that it passes move back, and a later rush of another job goes ahead of it. You can rush during a jam.

### Printing
| Send | To |
|-|-|
| `HELLO capacity duplex` | Call in as the printer, with 1 ≤ duplex ≤ capacity ≤ 1,000. The reply is a `STATUS` line |
| `NEXT step` | Take a side. Steps count from 1, and from 1 again after a jam. The reply is `SIDE`, or `WAIT` until a sheet is acknowledged, or `IDLE` if there's no work. After those two, ask for the same step again |
| `ACK n` | Say that every sheet up to n is whole and in the tray |
| `STATUS` | See whether the printer is `running` or `jammed`, the last sheet that's `collected`, `stacked`, `fed` and `requested`, and the printer's `next` step and `shape` |

In a `SIDE` line, `leaf` is the sheet's place in its copy. Then comes `only`, `front` or `back`, with that face's pages from left to right. `staple` marks the last side of a stapled set.

`HELLO` takes over from any older connection. On a connection that reached the server before the one that last called in, it gets `ERR replaced`, even if that one has closed. It can't change the shape while the printer is jammed, holds sheets or has discards to redo. A refused `HELLO` doesn't count as calling in.

### Jams
| Send | To |
|-|-|
| `JAM top [damaged n]` | Report a jam, and get its instructions. `top` is the sheet that's now on top of the tray, in any condition. If the tray is empty, it's the last sheet that was collected, or 0. n is the lowest damaged sheet in the tray |
| `RECOVERY` | See the instructions for the current jam |
| `CLEARED` | Say that the discards have been removed. During a jam it gets `ERR unread`, unless `JAM` or `RECOVERY` has given this connection that jam's instructions since its last accepted `HELLO` |

The instructions begin with the last sheet to `keep`. Each `DISCARD` names some sheets, whether they're in the `tray` or the paper `path`, and why they have to go:

| Reason | The sheets |
|-|-|
| `one-side` | never got their backs |
| `unacknowledged` | had all their sides sent, but may not have been printed |
| `damaged` | were reported as damaged |
| `above-damage` | lie above a damaged sheet, so they'd be out of order |
| `spoiled-set` | are the start of a stapled set that lost a later sheet |

`RESEND` names the sheets that will be redone, including any that an earlier jam cost and that haven't been fed again. The `SIDE` lines after it are the *restart sequence*, which is what `NEXT` will give after `CLEARED`. At most 1,000 are listed, and `MORE` says that the rest only come by `NEXT`.

### Errors
A refused request gets `ERR` and one of these words, and changes nothing.

| Word | What it means |
|-|-|
| `bad` | An argument is missing, extra, malformed or out of range. |
| `busy` | A job that has begun can't be rushed, and a printer with sheets to finish can't change its shape. |
| `canceled` | A cancel has taken sheets from the job with that ticket, and it isn't collected yet. |
| `exists` | A job with a different ticket has that name. |
| `full` | The spool already holds 10,000 jobs. |
| `hello` | That command is the printer's, and this connection hasn't called in. |
| `impossible` | The jam report doesn't fit the sheets that were fed and acknowledged, or its damage is above its `top`. |
| `jammed` | That has to wait until the jam is cleared. |
| `missing` | The spool has no such sheet or job, or it has been collected. |
| `partial` | That sheet isn't the last of a job that's all stacked, so it can't be collected. |
| `replaced` | The printer has called in on a newer connection. |
| `running` | The printer isn't jammed. |
| `step` | That's neither the next step, nor an earlier one whose sheet isn't acknowledged. |
| `unfinished` | Some of that sheet's sides haven't been sent, so it can't be acknowledged. |
| `unknown` | The line isn't a command, or is too long. The server closes the connection. |
| `unread` | This connection hasn't been given the jam's instructions since it last called in. |

`ERR down` is different. It means that the server has too many connections or couldn't save, and the request may or may not have taken effect. The server closes the connection.

### When a repeat is safe
After `ERR down` or a lost reply, open a new connection, and don't go back to an older one. If you're the printer, say `HELLO` and wait for its reply. Then repeat the requests that weren't answered, in order.

| A repeat of | Is safe |
|-|-|
| `STATUS`, `SHEET`, `JOB`, `JOBS`, `RECOVERY`, `COLLECT` | Always |
| `HELLO` | Always, but during a jam you then have to ask for the instructions again |
| `NEXT`, `ACK`, `JAM` | Unless a jam has been cleared since you first sent it. It would then take a side of the restart, acknowledge a redone sheet or report a new jam. During a jam, `NEXT` and `ACK` get `ERR jammed`. Otherwise a step gets the same side until its sheet is acknowledged, and then `ERR step` |
| `CLEARED` | Unless this connection has since been given a later jam's instructions, which you haven't followed. Outside a jam it changes nothing, and gets `OK`, or `ERR running` once a step has been taken. If it gets `ERR unread`, send `RECOVERY`, remove any of those discards that are still there, and send it again |
| `SUBMIT` | Until its job is collected or removed. The name is then forgotten, and the job is queued anew. Until then it gets the job's sheets, or `ERR canceled` if a cancel has taken any |
| `CANCEL`, `RUSH` | Unless its job has been collected or removed, and a new one has taken the name. Jobs have no ids, so it acts on that one, or gets `ERR missing` if there's none. A repeated `RUSH` also goes ahead of any job that was rushed in between, or gets `ERR busy` if its job has since begun |

## Limits
- There's no sign-in. Anyone who can reach the port can act as the printer, queue billions of sheets, cancel or rush any job, or hold every connection so that the printer can't call in.
- The server can't tell whether instructions were followed, or tell a connection that a proxy opens late from a new one. A printer should read the instructions before it sends `CLEARED`, and wait for the reply to `HELLO`.
- A cancel or a rush between two pages of `JOBS` can make them skip or repeat a job.
- A cancel or a rush that moves 10,000 jobs takes about a tenth of a second by itself. A burst of them can hold up the printer, and a long queue is quickest to cancel from its back.
- Saved data that's cut short after a kill can open at an earlier state.

## What's proved
These rules hold from a new spool through any series of requests, within the limits under "Where the proofs stop".

**The tray**
- Once the listed discards are removed, what's left is every sheet up to the last one to `keep`, once each, whole and in order.
- Until it's collected, each acknowledged sheet has all the sides that its job asks for, with the right pages on them. A two-sided sheet is never sent as `only`.
- Each page is printed once in a whole copy, where a reader would look for it, and blanks come only at the end. Every sheet of a copy has a page on it.
- The staple is on the last side of each whole copy of a stapled job, and nowhere else.

**Printing**
- Sides come in the interleaved order, for the jobs that have arrived so far. In a run of two-sided sheets, fronts fill the loop, backs and fronts alternate, and the last backs empty it before a one-sided sheet is fed.
- The printer is never given more sheets than it holds. It's only told to `WAIT` when it's full and has a finished sheet to acknowledge.
- The next step gets `IDLE` exactly when every side of every requested sheet has been sent.
- Asking for a step again gets the same side, and moves no paper.
- Outside a jam, the connection that last called in can always:
  - ask for its next step, or repeat any step since the last jam until that sheet is acknowledged
  - `ACK` a sheet whose sides were all sent
  - report any `JAM` that could be true, unless its damage is in a collected job.
- During a jam, it can always send the same report again, or `CLEARED` once it has the instructions.

**Jams**
- No sheet is kept unless all its sides were sent, it was acknowledged, and it's below any reported damage.
- Printing restarts from the first sheet that's damaged or not yet acknowledged, or if that's in a stapled set, from the set's first sheet. So an unfinished stapled set restarts even if no paper was moving. Nothing below the restart is discarded.
- Each discard is listed in the `tray` if it's at or below the reported `top`, and otherwise in the `path`, with its reason from the table above.
- The restart sequence has each side of each discarded sheet once, in the interleaved order, and nothing else. That includes the sheets that an earlier jam left to redo.
- After `CLEARED`, `NEXT` gives the listed sides at the listed steps, whatever else is requested, unless there's another jam.
- No new sheet is begun, and the shape can't change, until every jam's discards have been redone.

**Cancels**
- A job with no begun sheet is removed. Any other ends with the last copy that has a begun sheet, or with `now`, at its last begun sheet, and is never lengthened.
- No begun sheet is dropped, or has its number, pages or staple changed.
- Earlier jobs stay as they are. Later jobs move up with all their sheets and leave no gap, and `requested` falls to match.
- Without `now`, a job that loses sheets is left with only whole copies.
- A cancel doesn't change a jam's report, its last kept sheet, its restart sequence, or the steps that can be repeated.
- A cancel is only refused if the spool holds no job by that name.

**Rushes**
- A rushed job comes straight after the last job that has a begun sheet, or at the front if the spool holds none.
- The jobs that it passes move back and leave no gap, the rest stay where they are, and `requested` doesn't change.
- Every job has the same pages, copies and staples as before, on sheets that stay together, and the other jobs keep their order among themselves.
- No begun sheet has its number, pages or staple changed.
- A rush doesn't change a jam's report, its last kept sheet, its restart sequence, or the steps that can be repeated.
- A rush is refused exactly when the spool holds no job by that name, or that job has a begun sheet.

**Requests**
- Only `ACK` acknowledges a sheet, only `COLLECT` collects one, only `SUBMIT` requests one, only `CANCEL` withdraws one, and only `HELLO` changes the shape or takes over as the printer. A jam keeps the report that began it, until `CLEARED`.
- A new job gets the sheets after the last job's. When `SUBMIT` gets `OK`, the sheets that it names all belong to a job with that ticket, and there are as many as all its copies need.

**Connections**

The server numbers its connections as they arrive.
- Only the connection that last called in can act as the printer, and one with a lower number can never call in again.
- That connection, or one with a higher number, can always call in with the same shape, even during a jam. `RECOVERY` is answered exactly when there's a jam.
- A connection can't clear a jam unless `JAM` or `RECOVERY` has been answered on it since its last accepted `HELLO` or `CLEARED`.
- No reply is held back while a later request is carried out.

**The saved spool**
- Jobs follow each other with no gap or overlap.
- A job keeps the name, pages, copies, layout and stapling that it was submitted with. Only sheets that aren't begun are ever moved or withdrawn.
- Only requested sheets are fed.
- An acknowledged sheet is only redone after a jam, and a collected one never is.

Each change is also checked against these four, and isn't saved if that check fails.

### Where the proofs stop
- They suppose a printer that prints each side it takes once, puts each back on the oldest sheet in its loop, and keeps its sheets in order.
- They suppose that a jam's discards have been removed when its `CLEARED` is accepted.
- They trust the store's tables, and that it gives back what was saved. That a saved spool's jobs fit its counters isn't checked when it's loaded.
- They cover what a command does to the spool, and the values in its reply. A request that they allow can still get `ERR down`.
- They cover requests that don't panic. Parsing a line, `ACK` and `CLEARED` are proved not to, and the two `panic` calls about a sheet with no job are proved to be out of reach. Other panics, such as a counter that passes 2^56 or a job that's missing while a cancel or a rush moves it, aren't ruled out.

## What's only tested
Nothing else is proved. In particular, only tests check these:
- A request's text is read correctly, and handed to its command.
- A reply's values are written out correctly. Of its text, only the words `IDLE`, `WAIT` and `MORE` are proved.
- A recovery's lines are put together correctly, and `RESEND` names the right sheets.
- `STATUS`, `SHEET`, `JOB` and `JOBS` give the right answers.
- The printer's commands leave `queued` jobs in the same order, and every job gets finished in the end.
- A newer connection gets a higher number, after a restart too.
- What's known of a connection is kept between its requests, and the instructions that let it clear a jam are always the current jam's.
- A change is saved before its reply, and the spool survives crashes and second connections.
- An older build's data can be read.

Many of those are tried against a model printer that jams at random while jobs are canceled and rushed.

To check the proofs and run every test, run `stet prove --thorough` and `stet test --thorough --scripts`.

## The code
The code is in src/. To read the claims, start with those in commands.stet.
- **layout.stet**, **job.stet** and **imprint.stet** put pages and staples on sheets, and **path.stet** orders their sides.
- **printer.stet** handles steps and jams. **recovery.stet** picks the discards, and **restart.stet** lists the sides that redo them.
- **state.stet** is what's saved, and its parts are in state/. **submit.stet**, **collect.stet**, **cancel.stet** and **rush.stet** change the jobs, the last two by way of **moves.stet**. **rules.stet** checks every change before it's saved.
- **main.stet** starts the server, and **arrivals.stet** numbers the connections. **talk.stet** serves each one, by way of **protocol.stet**, **commands.stet** and **replies.stet**. **session.stet** has what's known of a connection, and **refusal.stet** has the `ERR` words.
- Four files are only for claims. **paper.stet** describes the real paper, **order.stet** the interleaved order, **queue.stet** which job has each sheet and how a cancel or a rush moves them, and **specs.stet** the whole spool.

The tests are in three places.
- A module's own tests are beside it. **commands.tests** has the model printer.
- **src/scenes/** has a file for each topic, whose tests run the whole server on a simulated network and disk, with the helpers in **main.tests**. **switchboard.tests** there is a model of the connections.
- **test/largest.stet** runs the built server at its limits.
