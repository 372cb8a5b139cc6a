# Notes

## Open questions about the spec
None.

## Rules that must always hold
1. However my line is split, its parts' quantities and values add up to exactly what I entered.
2. A value that I write in a split is the value that its part gets. Each part that I mark with `*` is less than a cent from its exact share, by quantity, of what the written values leave.
3. An answer to an outdated version of my line is never used, and a part that I dispute is in no later review until it's answered afresh.
4. The lines that I don't touch keep their answers, even when I reopen their invoice. A dispute costs only the answers that I named.
5. A line is sent to the connected specialist whose prefix matches most of its code. I hold only jobs that one of my claims matches, apart from those still being handed on after I hung up.
6. Until it's amended, a line or a part that I passed on never comes back to me under the code that I had it under. Where it would be routed to me, it goes to a supervisor.
7. Another specialist takes a job off my desk only by claiming a closer prefix, and never one that I've asked about.
8. Each unanswered part has exactly one open job, which shows its line, version and goods. No job's number is used twice.
9. I get a review only when every part of every line is answered. Once issued, it reads the same until I delete its invoice, whatever is corrected afterward.
10. Another clerk can't see or change my invoices, and nobody can use another role's commands.
11. Nothing that the relay has confirmed is lost to make room, and nothing about an invoice when someone hangs up or the relay restarts.
12. However full memory is, and whatever others have claimed, a relay that's listening lets me sign in, make my first 50 claims, read my reviews and delete a reviewed invoice. Lack of memory never leaves any `DELETE` without a reply, and one that's refused changes nothing.

## Other rules that a user would notice

**Claims and routing**
- A prefix has one owner, and claiming one that you already have changes nothing. Releasing one hands on only the jobs that none of your other claims match.
- A job that moves between specialists keeps its number, history and conversation, and its clerk gets no notice. Losing it to a claim, a release or a hang-up isn't passing it on, so it gains no `VIA`, and getting it back isn't a return.
- A holder's question keeps a job from a closer claim only while it's shown with that job, with or without a reply.
- A job that nobody matches waits for a claim, and only `STATUS` says so. So after a mistyped `RECODE`, neither its sender nor a supervisor can act on it until someone claims that code or the clerk amends the line.
- A job that has gone to the supervisors waits for one, even if none is connected, and no claim takes it from them. What a supervisor recodes or splits is routed as usual.
- A `CLAIM` sends the supervisors a job that nobody holds, if its claimant has passed it on under that code. There's no grace period after a restart, so the order in which people claim again can decide that.
- When a specialist hangs up, their jobs are routed again, oldest first. That pauses if the disk has no room to send one to the supervisors. Signing in again doesn't stop it, but they keep any job that they claim again before its turn.

**Lines, questions and disputes**
- An amendment that changes nothing keeps the line's version and answers, so it's safe to send twice.
- A line that's removed and added again is back at version 1, under a new job number.
- A split has at least two parts, and their descriptions can't contain `|`. One that's both over a limit and unbalanced gets `ERR over_quota`.
- A part that keeps its job's code is a return if it would go back to whoever split it. From the split on, each part has its own history, so it doesn't return to someone who passed on a different part.
- A question doesn't stop its job from being answered or passed on, and either withdraws it. Questions that have replies go on with the job, numbered again from 1, and count toward its 20. So after 20 replies, its next holder can't ask any, even a supervisor after a dispute.
- A part that had been passed on 50 times can't be disputed. An answer that was saved before the relay had `DISPUTE` brings back no history or replies.
- A dispute's answer and reason go on through recodes and splits, until another dispute replaces them or an amendment drops them.

**Reviews and deleting**
- A `FINISH` brings a review even if the invoice has no lines, or hasn't changed since it was reopened.
- A connected clerk is sent each review once and in order, unless she deletes its invoice first. `SHOW` doesn't count as that sending.
- A `STATUS` of over 64 KiB is read as it's sent, so its later lines may show answers that came in meanwhile.
- A `DELETE` takes effect all at once, and its jobs are then stale, though a large invoice's `GONE`s come in batches. If the disk fails before they're all out, the relay tries again every 10 s, and until then an `OPEN` of that name can get `ERR try_later`.

**Sharing the relay**
- All clerks share one run of job numbers and the 50,000 open jobs. So a clerk can tell how busy the others are, and one can use them all.
- Jobs that wait for a reply count among the 1,000 that their holder is shown, so one absent clerk's can hide everyone else's.
- While memory is full, `OPEN`, `REOPEN`, `DISPUTE` or a command that adds to an invoice or its questions can get `ERR try_later`, though a mistaken one still gets its own reason. A last answer brings its review, and a hang-up still hands its jobs on. Once the reserve is used up, even a short answer or a recode is refused, but `FINISH`, `REMOVE`, `RELEASE` and an amendment that changes nothing aren't.

**Connections and staff**
- Signing in again closes that person's earlier connection, and takes over its claims and jobs.
- A bad first line closes the connection, with no reply if it's too long. After sign-in, a bad line only gets `ERR`, and a connection may stay idle indefinitely. A line with no end is never carried out, and after 60 s of silence in the middle of one, the connection is closed.
- The staff file is only read at startup, and can't be a pipe. A name that has two roles, or any role but the three, stops the relay from starting.
- The jobs of a clerk who's no longer in the staff file still go out. Nobody can reply to their questions, read her reviews or delete her invoices until she's back in it.
- The relay won't start on a data folder that another is using, or whose data is damaged. But after a crash it takes a file that's cut short for a torn write, logs that, and starts with what's left. If the folder is moved or replaced while it's in use, changes are refused.
