# Reviews

## 2027-01-07, at 5cd7f26

I found one bug, of speed. I saw no wrong number and no leak, and no event was lost in a crash.

### What I tried
All of it was over HTTP, against the built server, on four cores.
- All five reports, with paging and both units, matched a model of my own on 1,500 random histories.
  Those had ties, missing events and odd names, and were shuffled, repeated and posted by four callers
  at once. Half had a restart.
- Odd times, node lists, JSON and queries, the largest batches, and repeated idempotency keys.
- Each route as a stranger, a revoked key, a leader, the scheduler and an operator.
- Twelve restarts under six writers, racing contradictions, a second server on the same folder, a
  journal cut short or removed, and posting during 16 long reports.
- A year of a million jobs with 1% of their ends lost, which took about as long as README.md says.

### Bug: a year of wide holds or jobs takes minutes, and then gets 504
**Input.** A machine has 10,000 nodes. Each day for 365 days, a job asks for 8,000 of them, starts on
`1-8000` a day later, and runs for a minute. While it waits, the scheduler moves its hold every 30 s,
between `1-8000` and `2-8001`. Each move is a `nodes_reserved` with a new name, as NOTES.md requires,
and a `to` 30 s after its `from`. That's 1.05 million events, with one hold in force at a time. Ask
for `/breakdown` over the year, with `unit=node_hours`.

**Right answer.** The breakdown, in seconds. SPEC.md promises one for any range. README.md gives 5 s
for this machine's year of three million events, and warns of holds only when there are thousands at
once.

**What it did.** It gave 504 after 120 s. Thirty days, in node-seconds, took 17 s. README.md's advice
to ask in parts doesn't give the year's node-hours, since rounded parts needn't add up.

Wide jobs do the same with very few events. README.md says that larger jobs take longer, but these are
one year of a machine that it allows:

| Machine | The year's jobs | `/breakdown` |
|-|-|-|
| 150,000 nodes | 35,040: one on each half, every 30 minutes, for 1,790 s | 36 s |
| 1,000,000 nodes | 8,760: one on `1-1000000`, every hour, for 50 minutes | 504 after 120 s |

On the first of those, `/usage` took 35 s for a project with no jobs.

### For the owner to decide
These are known gaps that could hurt a user. The first three are rules that you've confirmed, and are
here to show what they cost. Unless another size is given, the machine has 10 nodes.
1. **A wrong event is permanent.** After a job's end was posted 360 days late by mistake, the right
   end got 409, and so the rest of its batch wasn't saved. The job is charged for all of that time.
2. **A lost end charges the wrong project.** Job A's end was lost, and B then ran on its nodes for an
   hour. A's project was charged 36,000 node-seconds, and B's nothing. The breakdown flags a conflict,
   but nothing in A's `/usage` shows one.
3. **A lost start or unblock moves the blame, with no flag.** A job that ran for an hour, and whose
   start was lost, was a missed start of 36,000 node-seconds. With a lost unblock, a job's whole wait
   was `jobs_blocked` up to the second that it started, and no start was missed.
4. **Node-hours can treat equal projects differently, and hide a conflict.** Projects `a` and `b` each
   used 1,700 node-seconds, and got 1 and 0, though the nearest is 0 for both. That's NOTES.md's open
   question. A conflict of 1,700 node-seconds showed as `conflicted_node_hours` 0.
5. **`/conflicts` is slow after lost ends, when it's most needed.** On 10,000 nodes, with 240,000 jobs
   of 1 to 512 nodes in 90 days and one week's ends lost, `limit=1` took 55 s and counted 30 million
   conflicts. The breakdown took 1.5 s.
6. **A journal that's cut short after a crash still opens.** I killed the server and cut its journal
   in half. It started with only a line in the log, without 70 of 100 acknowledged events, and a
   revoked key worked again. After a clean stop, the same damage was refused. This is the store's
   way, but README.md says nothing of backups.
