# Notes

## Open questions about the spec
- **After a restart, should a job wait for the specialist who had it?** Taken as no, since claims end with a connection. So whoever claims a broad prefix first gets all the jobs under it, even those that a closer match was working on. The alternative is a grace period, or saved claims.
- **Should each clerk have a share of the 50,000 open jobs?** Taken as no, since they're colleagues. So one clerk can use them all, and everyone's `ADD` and `SPLIT` is then refused. A share would have to allow the 20,000 that one invoice can need.
- **Should each holder of a job get 20 questions of their own?** Taken as no, to limit a job's size. So after 20 replies, whoever gets the job next can't ask anything, even a supervisor.
- **Does an amended line "return" to its specialist?** Taken as no. An amendment makes a new version with no history, or every corrected quantity would go to a supervisor.
- **Does a part of a split "return" if it keeps the line's code?** Taken as yes, since a split is "for others to handle". If it would go back to the specialist who split it, it goes to a supervisor.
- **Does one part of a split "return" to someone who passed on a different part under that code?** Taken as no, since they haven't seen those goods. Each part has its own history from the split on. With one history for the whole line, more would go to a supervisor.
- **What if no connected specialist matches a line?** It waits for one. It doesn't go to a supervisor.
- **Does a more specific claim take work that's already been sent?** Taken as no, since its holder may be halfway through. The holder can hand it over by recoding it to the same code.
- **Can two specialists claim the same prefix?** Taken as no, so that there's always one most specific match.

## Rules that must always hold
1. However my line is split, its parts' quantities and values add up to exactly what I entered.
2. An answer to an outdated version of my line is never used.
3. The lines that I don't touch keep their answers.
4. A line is sent to the connected specialist whose prefix matches most of its code.
5. Until it's amended, a line or a part that I passed on never comes back to me under the code that I had it under. It goes to a supervisor.
6. I get one review, only when every part of every line is answered, and it never changes afterward.
7. Nothing that the relay has confirmed about an invoice is lost when someone hangs up or the relay restarts.
8. Each unanswered part has exactly one open job, which shows its line, version and goods. No job's number is used twice.
9. Another clerk can't see or change my invoices, and nobody can use another role's commands.

## Other rules that a user would notice
- All clerks share one run of job numbers and one limit on open jobs, so a clerk can tell how busy the others are.
- An amendment that changes nothing keeps the line's version and answers, so it's safe to send twice.
- A line that's removed and added again is back at version 1, under a new job number.
- An invoice that's finished with no lines gets an empty review.
- When a specialist hangs up, their claims end at once, and their jobs are then routed again, oldest first, with their numbers and questions. That pauses if the disk has no room to send one to the supervisors. Getting one back after reconnecting isn't a return.
- Releasing a prefix hands on only the jobs that none of that specialist's other claims match.
- A job that has gone to the supervisors waits for one, even if none is connected. What a supervisor recodes or splits is routed as usual.
- A question doesn't stop its job from being answered or passed on, and either withdraws it. Questions that have replies go on with the job, and count toward the next job's limit.
- A `STATUS` of over 64 KiB is read as it's sent, so its later lines may show answers that came in meanwhile.
- A split has at least two parts, and their descriptions can't contain `|`.
- Signing in again closes that person's earlier connection, and takes over its claims and jobs.
- A bad first line closes the connection. After sign-in, a bad line only gets `ERR`, and a connection may stay idle indefinitely, though it's closed after 60 s of silence in the middle of a line.
- While memory is full, a command that adds to an invoice or its questions can get `ERR try_later`. Specialists can still sign in, claim, release and answer, clerks can collect and delete their reviews, and a hang-up still hands its jobs on.
- The staff file is read at startup, and can't be a pipe. A name that has two roles, or any role but the three, stops the relay from starting.
