# Reviews

## 2027-01-07, at 5cd7f26

I found one bug, of speed. I saw no wrong number and no leak, and no event was lost in a crash.

### What I tried
All of it was over HTTP, against the built server, on four cores.
- All five reports, with paging and both units, matched a model of my own on 1,500 random histories.
  Those had ties, missing events and odd names, and were shuffled, repeated and posted by four callers
  at once. Half had a restart.
- Odd times, node lists, JSON and queries, the largest batches, and repeated idempotency keys.
- Each route as a stranger, a revoked key, a leader, the scheduler and an operator.
- Twelve restarts under six writers, racing contradictions, a second server on the same folder, a
  journal cut short or removed, and posting during 16 long reports.
- A year of a million jobs with 1% of their ends lost, which took about as long as README.md says.

### Bug: a year of wide holds or jobs takes minutes, and then gets 504
**Input.** A machine has 10,000 nodes. Each day for 365 days, a job asks for 8,000 of them, starts on
`1-8000` a day later, and runs for a minute. While it waits, the scheduler moves its hold every 30 s,
between `1-8000` and `2-8001`. Each move is a `nodes_reserved` with a new name, as NOTES.md requires,
and a `to` 30 s after its `from`. That's 1.05 million events, with one hold in force at a time. Ask
for `/breakdown` over the year, with `unit=node_hours`.

**Right answer.** The breakdown, in seconds. SPEC.md promises one for any range. README.md gives 5 s
for this machine's year of three million events, and warns of holds only when there are thousands at
once.

**What it did.** It gave 504 after 120 s. Thirty days, in node-seconds, took 17 s. README.md's advice
to ask in parts doesn't give the year's node-hours, since rounded parts needn't add up.

Wide jobs do the same with very few events. README.md says that larger jobs take longer, but these are
one year of a machine that it allows:

| Machine | The year's jobs | `/breakdown` |
|-|-|-|
| 150,000 nodes | 35,040: one on each half, every 30 minutes, for 1,790 s | 36 s |
| 1,000,000 nodes | 8,760: one on `1-1000000`, every hour, for 50 minutes | 504 after 120 s |

On the first of those, `/usage` took 35 s for a project with no jobs.

### For the owner to decide
These are known gaps that could hurt a user. The first three are rules that you've confirmed, and are
here to show what they cost. Unless another size is given, the machine has 10 nodes.
1. **A wrong event is permanent.** After a job's end was posted 360 days late by mistake, the right
   end got 409, and so the rest of its batch wasn't saved. The job is charged for all of that time.
2. **A lost end charges the wrong project.** Job A's end was lost, and B then ran on its nodes for an
   hour. A's project was charged 36,000 node-seconds, and B's nothing. The breakdown flags a conflict,
   but nothing in A's `/usage` shows one.
3. **A lost start or unblock moves the blame, with no flag.** A job that ran for an hour, and whose
   start was lost, was a missed start of 36,000 node-seconds. With a lost unblock, a job's whole wait
   was `jobs_blocked` up to the second that it started, and no start was missed.
4. **Node-hours can treat equal projects differently, and hide a conflict.** Projects `a` and `b` each
   used 1,700 node-seconds, and got 1 and 0, though the nearest is 0 for both. That's NOTES.md's open
   question. A conflict of 1,700 node-seconds showed as `conflicted_node_hours` 0.
5. **`/conflicts` is slow after lost ends, when it's most needed.** On 10,000 nodes, with 240,000 jobs
   of 1 to 512 nodes in 90 days and one week's ends lost, `limit=1` took 55 s and counted 30 million
   conflicts. The breakdown took 1.5 s.
6. **A journal that's cut short after a crash still opens.** I killed the server and cut its journal
   in half. It started with only a line in the log, without 70 of 100 acknowledged events, and a
   revoked key worked again. After a clean stop, the same damage was refused. This is the store's
   way, but README.md says nothing of backups.

## 2027-01-07, a second review, at 40a03cc

I found two bugs, both reports that get 507 for want of memory. I saw no wrong number and no leak, and
no acknowledged event was lost. The program is the same as in the review above, so its bug stands.

### What I tried
I looked where that review didn't, over HTTP against the built server, on four cores with 24 GB.
- Short, old ranges of a long history, nodes that are scattered, 3.65 million node events, 10,000 ends
  of scattered jobs in one batch, and 40 of a leader's reports at once while events were posted.
- Data from the first release (0087c9a), after a clean stop and after a kill. The reports had the same
  bytes as on a new store, and a revoked key stayed revoked. The old release then refused the data.
- The data folder through a link, copied under a writer, and moved, removed or replaced while in use.
  A disk that's full, by a limit on file size, and memory that's full. A key could be revoked in both.
- Blocks on jobs whose names begin alike or have NULs, leap seconds, huge offsets, odd or changed
  `OPERATOR_TOKENS`, an operator named after a key's id, and tokens in the log or the data.

### Bug 1: later holds make every report on an earlier time fail, however short its range
**Input.** A machine has 10,000 nodes. Each day of 2026, a job of project `big` asks for 2,000 of them
at midnight, starts on `1-2000` a day later, and runs for a minute. While it waits, its hold moves every
five minutes, between the odd and the even nodes of 1-4000 (`1,3,5,…,3999` and `2,4,6,…,4000`). Each
move is a `nodes_reserved` with a new name, and a `to` five minutes after its `from`. That's 106,215
events, all accepted, with one hold in force at a time. Ask for
`/breakdown?from=2026-01-01T00:00:00Z&to=2026-01-01T01:00:00Z`.

**Right answer.** `held_for_large_job` 7,200,000 and `unexplained` 28,800,000. The program gave just
that in 0.01 s when only the first day had been posted, and no later event touches that hour. SPEC.md
promises any range, and README.md's cure for a 507 is to ask in parts.

**What it did.** It gave 507, "ask for less at a time", on a server that had just been restarted. So
did `/conflicts`, `/missed-starts`, `/usage` and `/jobs`, and so did a breakdown of an *empty* range.
An hour on 1 May failed too, while one on 31 May was answered, and one on 31 December took 0.01 s.
There's no way around it, since no range is short enough and no event can be removed.

With a hold on 200 random nodes that moves every 30 s, the first hour took 0.02 s after one day's
events, 1.5 s after 91 days', and got 507 after 181 days'. After a year's, an hour on 30 June did too.
So more of the past is shut off as the service goes on.

### Bug 2: README.md's year of a million jobs gets 507 if their nodes aren't neighbors
**Input.** A machine has 10,000 nodes. Every 3,150 s, 10,000 times over, 100 jobs are submitted that
ask for 100 nodes each. They start 60 s later, and end 2,800 s after they were submitted. Job r of each
hundred, from 1, has the nodes r, r+100, …, r+9900. Ask for `/breakdown` over the 365 days, with
`unit=node_hours`.

**Right answer.** The breakdown. These are the sizes for which README.md gives 5 s and 450 MB, and it
only says to ask for "many years" in parts. Schedulers do give out scattered nodes. The same jobs on
`1-100`, `101-200` and so on were answered in 3.5 s.

**What it did.** It gave 507 after 2 s, as did a project's `/usage` for the year. So it did with random
sets of 100 nodes. Half of the year was answered, but parts don't give the year's node-hours or its
median wait.

### For the owner to decide
All but the last follow from rules in NOTES.md or README.md, and are here to show what they cost. The
machine has 10 nodes.
1. **One lost cancellation hides a shortage from then on.** A job had nodes 1-4, and another waited
   for all 10, so an hour had 21,600 node-seconds of `too_few_nodes_free`. With a one-node job from 200
   days before whose end was never posted, all of that was `unexplained`. `/missed-starts` does name it.
2. **A hold for a blocked job can idle the whole machine, with no missed start.** All 10 nodes were held
   for a blocked job while a ready one waited for 4. The hour was all `held_for_large_job`, with
   nothing in `jobs_blocked`, `unexplained` or `/missed-starts`.
3. **A hold that names an unknown job is accepted, and does nothing.** With `Big` for `big`, the six
   idle nodes of item 1 stayed `too_few_nodes_free`, and nothing was flagged.
4. **A requeued job's second run isn't counted, if it keeps its name.** Its start got 409, and its hour
   on the whole machine was `no_demand`. README.md doesn't say that it needs a new name.
5. **A repair is lost if a failure is reported again in the same second.** The node stayed `down`, and
   a job that then ran on it for an hour was charged nothing. A conflict was flagged.
6. **`/healthz` says `ok` while no event can be saved,** as with a full disk, or a data folder that has
   been removed or replaced. Posts did get 507 or 503.
