# Reviews

## 2027-01-08, at 5edd435

Two bugs were found. Each locks everyone out when memory is short, and neither lost data.

### Bug 1: once answers have used up the reserve, nobody can sign in

**Input.** Run with `STET_MEMORY=100M`. Cora is a clerk, ana a specialist and sue a supervisor.
1. Ana sends `CLAIM 64`.
2. Cora opens, fills and finishes invoices I1, I2 and so on, each of 1,000 lines such as `ADD I1 1 640399 10 100` with a 400-byte description, until she gets `ERR try_later`. That takes about 44,600 lines.
3. Ana answers the jobs in order, with 500 bytes each, until she gets `ERR try_later`. That takes about 26,000.
4. Sue signs in. Cora hangs up, and signs in again.

For a quicker run, use `40M` and 200-byte descriptions: about 26,400 lines and 5,200 answers.

**The right answer.** Both get `OK`, and cora is sent her finished reviews, which she can delete. README.md lets the answers be refused, but NOTES.md says that while memory is full "specialists can still sign in" and "clerks can collect, show and delete their reviews". Only a clerk can free memory.

**What it did.** Every `HELLO`, of any role, got `BYE down`, and the log said `the store failed: memory is full, so nothing was saved`. It was the same five minutes after everyone had hung up. In another run cora stayed connected and deleted I1, and ana's next `HELLO` still got `BYE down`. A restart let them in.

### Bug 2: a relay that starts with too much data lets nobody in to delete it

**Input.** With `STET_MEMORY=100M`, a clerk adds invoices of 500 lines such as `ADD f1 1 84 1 1` with a 500-byte description, until `ERR try_later`. Stop the relay, start it with `STET_MEMORY=85M`, and sign in as that clerk.

**The right answer.** `OK`, and then a `DELETE` works. README.md says only that such a relay logs it, "and may refuse a `CLAIM` of more than a few jobs until an invoice is deleted".

**What it did.** It logged that and listened, but every `HELLO` got `BYE down`, also 70 s later. So did each start with 88M, 86M, 80M or 78M. No invoice can be read or deleted until the limit is raised, and 90M was enough.

### Named gaps, for the owner to decide
README.md or NOTES.md names each of these, and each was seen. The first four were with memory full, at 100M.
- **A specialist can't get a large backlog back.** With 3,000 jobs coded 640399, ana reconnects, and both `CLAIM 64` and `CLAIM 640399` get `ERR try_later`. There's no smaller share to claim, so she can answer none of them. Deleting 1,000 wasn't enough.
- **Answers are refused once the reserve is gone.** That took 13,134 answers of 500 bytes, to parts of split lines.
- **A `DELETE` of an invoice with 20,000 open jobs drops the connection,** with no `ERR` or `BYE`. Removing its lines one by one works.
- **A line that was split before the relay had `DISPUTE` may not be finished.** Of 20 long answers, 19 got `ERR try_later` until an invoice was deleted.
- **One clerk can use up the 50,000 open jobs,** and then another's `ADD` gets `ERR over_quota`.
- **An answer that follows 50 passes can't be disputed.** It gets `ERR over_quota`, so the clerk has to start the line afresh, and loses its other answers.
- **Equal `*` parts can differ by a cent,** against the ticket's "half a cent goes up": 0.01 in halves gives 0.01 and 0.00. That's the open question in NOTES.md.

### Tried, with no bug found
- 3,000 random splits of 2 to 20 parts, with `*` and written values up to the limits, against exact fractions.
- Odd amounts, numbers and text, the longest command, a command cut off by a hang-up, and a notice in the middle of one.
- Seven people at once for 52,500 random commands, with reconnections and 10 kills. Each person's jobs agreed with `STATUS`, no restart changed an invoice, and 550 reviews had only current answers and the right differences.
- Ten reviews of the largest invoice, which took 13 to 29 s each. 50 specialists with 1,000 jobs each. With 50,000 jobs held, 1,000 `RELEASE`s took 29 s in all.
- Answers, removals, `FINISH`, `SHOW` and `DELETE` on lines of many shapes with memory full, before and after a restart.
- Data from before `DISPUTE`, odd staff files, and a second relay on the same folder, which is refused.
- A data file cut in half. After a clean stop the relay refuses to start. After a kill it takes the cut for a torn write, logs that, and starts with what's left.

## 2027-01-08, a second look, at 13b6e83

Two more bugs were found. Both need memory to be full, and neither lost data. The code is the same as above, so those two bugs are still open.

### Bug 3: with memory full, a reviewed invoice of short lines can't be deleted

**Input.** Run with `STET_MEMORY=100M`. Cora and carl are clerks, and ana is a specialist who has claimed 64.
1. Cora sends `OPEN A`, 300 lines such as `ADD A 1 6403 10 100 shoes`, and `FINISH A`.
2. Ana recodes each job to 640399, and answers each new one with `fine`. Cora gets her review.
3. Carl adds invoices of 500 lines such as `ADD f1 1 84 1 1` with a 500-byte description, until `ERR try_later`.
4. Cora sends `DELETE A`.

**The right answer.** `OK`. NOTES.md says that while memory is full "clerks can collect, show and delete their reviews". README.md excuses only a `DELETE` that ends thousands of jobs, and this one ends none.

**What it did.** `ERR try_later`, also two minutes later. `REOPEN A` got the same, so she couldn't remove its lines either. It worked once carl had deleted an invoice.
- It's the same with 100 lines or 1,000, and if ana asks one question about each job in place of the recode, with or without a reply.
- It didn't happen with 60 lines, with no recode or question, or with slightly longer texts (`shoes and polish` and `Duty is 8.5%`).
- **It can block every invoice.** With `40M` and no step 3, repeat steps 1 and 2 for I1, I2 and so on, with 500 lines each, until `ERR try_later`. That takes several minutes. Each of the 445 reviewed invoices then refused its `DELETE`, also two minutes later. There the ways out were a restart, or reopening one and removing its lines one by one.

### Bug 4: with memory full, thousands of claims shut other specialists out

**Input.** With `STET_MEMORY=40M`, fill memory as in step 3 above. Specialists then sign in one after another and stay, and each claims 1,000 six-digit prefixes that match no job: 100000 to 100999, then 101000 to 101999, and so on. Nobody answers anything.

**The right answer.** `OK` each time. README.md allows 1,000 claims each, and NOTES.md says that while memory is full "specialists can still sign in, claim, release and answer". These claims move no job.

**What it did.** After about 6,000 claims, every new `CLAIM` got `ERR try_later`, even a specialist's first. With `100M` it took 31,000, and then each new specialist's `HELLO` got `BYE down`. Unlike in bug 1, a clerk who was connected could sign in again, and it ended when the claimants hung up.

### More named gaps, for the owner to decide
README.md or NOTES.md names each of these, and each was seen.
- **An absent clerk can hide everyone else's work from a specialist.** Ana asks about 1,000 of cora's jobs, and cora hangs up. Carl's new line is `PENDING 1001 specialist ana`, but ana isn't sent it while those stay open.
- **A mistyped recode can't be taken back.** After `RECODE 3 460399`, which no claim matches, its sender and the supervisors get `ERR stale` for the new job. No notice says that it's waiting. It takes a new claim, or an amendment, which drops the line's other answers.
- **After a restart, the order of claims can give a job to the supervisors.** Ana (64) has handed a job to ben (6403) by recoding it to its own code. If she claims first after a restart, it goes to the supervisors, and ben's claim doesn't get it back.
- **A supervisor can't ask about a disputed answer whose job had 20 replies.** Her first `ASK` gets `ERR over_quota`.
- **Taking someone out of the staff file does nothing until a restart.** After one, a former clerk's jobs still go out, and nobody can reply to their questions or delete her invoices.

### Tried, with no bug found
- Half-closed connections, a command typed over two minutes, a long silence, a reader that stalls, a 10 MB line, and lines around 16 KiB with either ending.
- 200 specialists, 40 clerks and 20 supervisors connected, with 40,000 jobs open. The slowest 1,000 commands took 10 s.
- Filling memory with answers, disputes or split conversations, and restarting under the same limit.
- With memory full: 45 specialists claiming 1,000 jobs each, a hang-up with 49,000, interleaved invoices, a sign-in to 999 reviews and 1,000 questions, ten large reviews shown and deleted, and answers and removals on lines of many lengths.
- Four kills while the store rewrote its log, and three handovers by `STET_TAKE_OVER`, all under load. Nothing confirmed was lost.
- A data folder reached through a link, a file-size limit that's hit and then lifted, and a changed byte in the data, which stops the relay from starting.
- A data folder that's moved, removed or replaced while in use. The relay then refuses changes. But when the folder was swapped for a copy within milliseconds of one save, a command sent at once sometimes got `OK` and wasn't in the copy. A pause of 20 ms ended that, and I took it for the store's way.
