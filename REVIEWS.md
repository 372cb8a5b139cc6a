# Reviews

## 2027-01-08, at 5edd435

Two bugs were found. Each locks everyone out when memory is short, and neither lost data.

### Bug 1: once answers have used up the reserve, nobody can sign in

**Input.** Run with `STET_MEMORY=100M`. Cora is a clerk, ana a specialist and sue a supervisor.
1. Ana sends `CLAIM 64`.
2. Cora opens, fills and finishes invoices I1, I2 and so on, each of 1,000 lines such as `ADD I1 1 640399 10 100` with a 400-byte description, until she gets `ERR try_later`. That takes about 44,600 lines.
3. Ana answers the jobs in order, with 500 bytes each, until she gets `ERR try_later`. That takes about 26,000.
4. Sue signs in. Cora hangs up, and signs in again.

For a quicker run, use `40M` and 200-byte descriptions: about 26,400 lines and 5,200 answers.

**The right answer.** Both get `OK`, and cora is sent her finished reviews, which she can delete. README.md lets the answers be refused, but NOTES.md says that while memory is full "specialists can still sign in" and "clerks can collect, show and delete their reviews". Only a clerk can free memory.

**What it did.** Every `HELLO`, of any role, got `BYE down`, and the log said `the store failed: memory is full, so nothing was saved`. It was the same five minutes after everyone had hung up. In another run cora stayed connected and deleted I1, and ana's next `HELLO` still got `BYE down`. A restart let them in.

### Bug 2: a relay that starts with too much data lets nobody in to delete it

**Input.** With `STET_MEMORY=100M`, a clerk adds invoices of 500 lines such as `ADD f1 1 84 1 1` with a 500-byte description, until `ERR try_later`. Stop the relay, start it with `STET_MEMORY=85M`, and sign in as that clerk.

**The right answer.** `OK`, and then a `DELETE` works. README.md says only that such a relay logs it, "and may refuse a `CLAIM` of more than a few jobs until an invoice is deleted".

**What it did.** It logged that and listened, but every `HELLO` got `BYE down`, also 70 s later. So did each start with 88M, 86M, 80M or 78M. No invoice can be read or deleted until the limit is raised, and 90M was enough.

### Named gaps, for the owner to decide
README.md or NOTES.md names each of these, and each was seen. The first four were with memory full, at 100M.
- **A specialist can't get a large backlog back.** With 3,000 jobs coded 640399, ana reconnects, and both `CLAIM 64` and `CLAIM 640399` get `ERR try_later`. There's no smaller share to claim, so she can answer none of them. Deleting 1,000 wasn't enough.
- **Answers are refused once the reserve is gone.** That took 13,134 answers of 500 bytes, to parts of split lines.
- **A `DELETE` of an invoice with 20,000 open jobs drops the connection,** with no `ERR` or `BYE`. Removing its lines one by one works.
- **A line that was split before the relay had `DISPUTE` may not be finished.** Of 20 long answers, 19 got `ERR try_later` until an invoice was deleted.
- **One clerk can use up the 50,000 open jobs,** and then another's `ADD` gets `ERR over_quota`.
- **An answer that follows 50 passes can't be disputed.** It gets `ERR over_quota`, so the clerk has to start the line afresh, and loses its other answers.
- **Equal `*` parts can differ by a cent,** against the ticket's "half a cent goes up": 0.01 in halves gives 0.01 and 0.00. That's the open question in NOTES.md.

### Tried, with no bug found
- 3,000 random splits of 2 to 20 parts, with `*` and written values up to the limits, against exact fractions.
- Odd amounts, numbers and text, the longest command, a command cut off by a hang-up, and a notice in the middle of one.
- Seven people at once for 52,500 random commands, with reconnections and 10 kills. Each person's jobs agreed with `STATUS`, no restart changed an invoice, and 550 reviews had only current answers and the right differences.
- Ten reviews of the largest invoice, which took 13 to 29 s each. 50 specialists with 1,000 jobs each. With 50,000 jobs held, 1,000 `RELEASE`s took 29 s in all.
- Answers, removals, `FINISH`, `SHOW` and `DELETE` on lines of many shapes with memory full, before and after a restart.
- Data from before `DISPUTE`, odd staff files, and a second relay on the same folder, which is refused.
- A data file cut in half. After a clean stop the relay refuses to start. After a kill it takes the cut for a torn write, logs that, and starts with what's left.
