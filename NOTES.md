# Notes

## Open questions about the spec
None.

## Rules that must always hold
1. However my line is split, its parts' quantities and values add up to exactly what I entered.
2. An answer to an outdated version of my line is never used.
3. The lines that I don't touch keep their answers.
4. A line is sent to the connected specialist whose prefix matches most of its code.
5. Until it's amended, a line or a part that I passed on never comes back to me under the code that I had it under. Where it would be routed to me, it goes to a supervisor.
6. I get a review only when every part of every line is answered. Once issued, it reads the same until I delete its invoice, whatever is corrected afterward.
7. Nothing that the relay has confirmed about an invoice is lost when someone hangs up or the relay restarts.
8. Each unanswered part has exactly one open job, which shows its line, version and goods. No job's number is used twice.
9. Another clerk can't see or change my invoices, and nobody can use another role's commands.
10. Another specialist takes a job off my desk only by claiming a closer prefix, and never one that I've asked about.
11. I hold only jobs that one of my claims matches, apart from those still being handed on after I hung up.
12. Reopening costs me no answers, and a dispute costs only those that I named.
13. A part that I dispute is in no later review until it's answered afresh.
14. A value that I write in a split is the value that its part gets.
15. The parts that I mark with `*` are valued in proportion to their quantities, to the cent: each is less than a cent from its exact share of what the written values leave.
16. Lack of memory never leaves my `DELETE` without a reply, and one that's refused changes nothing.
17. Nothing that the relay has confirmed is lost to make room.
18. However full memory is, a relay that's listening lets me sign in, read my reviews and delete a reviewed invoice.
19. Nobody's claims stop me from signing in, making my own first 50, or deleting.

## Other rules that a user would notice
- A `CLAIM` of a new prefix takes each job that another specialist holds, if that very prefix is now the longest that matches its code. Claiming a prefix that you already have changes nothing.
- Such a claim leaves a job where it is if its holder asked one of the questions shown with it, with or without a reply, or if the claimant has passed it on under its present code. It never takes one from the supervisors.
- A `CLAIM` sends the supervisors a job that nobody holds, if its claimant has passed it on under that code.
- A job that's taken keeps its number, history, questions and replies, and its clerk gets no notice. Losing it isn't passing it on, so it gains no `VIA`, and getting it back isn't a return.
- A prefix has one owner, so there's always one most specific match.
- A line that nobody matches waits for a claim. It doesn't go to a supervisor.
- Claims aren't saved, and there's no grace period after a restart.
- An amended line isn't a return, since its new version has no history.
- A part of a split that keeps the line's code can be a return. If it would go back to the specialist who split it, it goes to a supervisor.
- Each part has its own history from the split on, so it doesn't return to someone who passed on a different part.
- A job has 20 questions in all, whoever asked them. After 20 replies, its next holder can't ask any, even a supervisor.
- All clerks share one run of job numbers and the 50,000 open jobs. So a clerk can tell how busy the others are, and one can use them all.
- An amendment that changes nothing keeps the line's version and answers, so it's safe to send twice.
- A line that's removed and added again is back at version 1, under a new job number.
- An invoice that's finished with no lines gets an empty review.
- An invoice can have 10 reviews, numbered from 1. Only a reviewed invoice can be reopened, and the next `FINISH` asks for a review even if nothing changed.
- A later review lists the lines that read differently from the review just before it. So a line that was removed and added again, or disputed and answered again, isn't listed if it comes out word for word the same.
- A connected clerk is sent each review once and in order, unless she deletes its invoice first. `SHOW` doesn't count as that sending. A new connection gets only the latest, and none while the invoice is reopened.
- A dispute counts as the answer's author passing the part on under its code, so it's refused for a part that had been passed on 50 times. The new job has the answered job's history, and its questions that had replies. An answer that was saved before the relay had `DISPUTE` has neither.
- A dispute's answer and reason go on through recodes and splits, until another dispute replaces them or an amendment drops them.
- When a specialist hangs up, their claims end at once, and their jobs are then routed again, oldest first, with their numbers and questions. That pauses if the disk has no room to send one to the supervisors. Signing in again doesn't stop it, but they keep any job that they claim again before its turn. Getting one back after reconnecting isn't a return.
- Releasing a prefix hands on only the jobs that none of that specialist's other claims match.
- A job that has gone to the supervisors waits for one, even if none is connected. What a supervisor recodes or splits is routed as usual.
- A question doesn't stop its job from being answered or passed on, and either withdraws it. Questions that have replies go on with the job, and count toward the next job's limit.
- A `STATUS` of over 64 KiB is read as it's sent, so its later lines may show answers that came in meanwhile.
- A split has at least two parts, and their descriptions can't contain `|`.
- A `*` part gets the nearest cent, with half a cent going up, whenever the split then adds up. Otherwise each is rounded down, and the cents that are left go to those that lost the most, or to the earlier of two that lost the same.
- A split that's both over a limit and unbalanced gets `ERR over_quota`, with or without a `*`.
- Signing in again closes that person's earlier connection, and takes over its claims and jobs.
- A bad first line closes the connection. After sign-in, a bad line only gets `ERR`, and a connection may stay idle indefinitely, though it's closed after 60 s of silence in the middle of a line.
- While memory is full, `REOPEN`, `DISPUTE` or a command that adds to an invoice or its questions can get `ERR try_later`. Specialists can still release and answer, a last answer brings its review, and a hang-up still hands its jobs on. Once the reserve is used up, even a short answer or a recode is refused, but `FINISH`, `REMOVE` and an amendment that changes nothing aren't.
- A `DELETE` takes effect all at once, and its jobs are then stale, though a large invoice's `GONE`s come in batches. If the disk fails before they're all out, the relay tries again every 10 s, and until then an `OPEN` of that name can get `ERR try_later`.
- The staff file is read at startup, and can't be a pipe. A name that has two roles, or any role but the three, stops the relay from starting.
