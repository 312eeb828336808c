# Where Node Hours Went

This is an HTTP service that tells a laboratory where its supercomputer's time went. A supercomputer
is made of many machines, called nodes, and some of them often sit idle while jobs wait in the queue.
The service says how much time was lost that way, and why.

Three kinds of caller use it:
- **The scheduler** posts events as they happen: jobs are submitted, start and end, and nodes fail or
  are reserved. The service stores them.
- **Operators** ask for the breakdown of any range of time. It puts every second of every node in one
  category, such as running a job, idle with no demand, or idle with no explanation. They can also
  list the times when a job could have started and didn't, and when two things claimed one node.
- **A project's leader** sees what that project's jobs used and how long they waited, and nothing of
  other projects.

Time is counted in node-seconds, so ten nodes have 36,000 in an hour.

## Running it

You need `stet` and `curl`. From the project's folder, build the server, make up an operator's token,
and start the server with it:

    stet build
    export TOKEN=$(head -c 24 /dev/urandom | base64)
    OPERATOR_TOKENS="olga:$TOKEN" tmp/main &
    curl -s --retry 10 --retry-connrefused 127.0.0.1:8080/healthz

The last line waits until the server is up. Now describe a machine of ten nodes, post three events,
and ask where an hour went:

    api() { route=$1; shift; curl -s "127.0.0.1:8080$route" -H "Authorization: Bearer $TOKEN" "$@"; }
    api /machine -X PUT --json '{"node_count": 10}'
    api /events --json '{"events": [
      {"type": "job_submitted", "at": "2027-01-06T09:00:00Z", "job": "1", "project": "climate", "node_count": 6},
      {"type": "job_started", "at": "2027-01-06T09:01:00Z", "job": "1", "nodes": "1-6"},
      {"type": "job_submitted", "at": "2027-01-06T09:30:00Z", "job": "2", "project": "fusion", "node_count": 8}
    ]}'
    api '/breakdown?from=2027-01-06T09:00:00Z&to=2027-01-06T10:00:00Z'

```json
{"from":"2027-01-06T09:00:00Z","to":"2027-01-06T10:00:00Z","node_count":10,"total_node_seconds":36000,
 "categories":{"running":21240,"down":0,"reserved":0,"no_demand":6960,"held_for_large_job":0,
               "jobs_blocked":0,"too_few_nodes_free":7200,"unexplained":600},
 "conflicted_node_seconds":0,"projects":[{"project":"climate","used_node_seconds":21240}]}
```

Job 1 would have fit at once but started a minute late, so that minute of all ten nodes is
`unexplained`. It then ran on six nodes. The other four had `no_demand` until 09:30, and after that
were `too_few_nodes_free` for job 2, which needs eight.

The scheduler and each leader need a key, which they send in place of the operator's token. A key's
`token` is shown only in the reply that issues it.

    api /keys --json '{"label": "Slurm", "role": "scheduler"}'
    api /keys --json '{"label": "Ann", "role": "leader", "project": "climate"}'

To stop the server, run `kill %1`. It has these settings:

| Setting | What it says | Default |
|-|-|-|
| `OPERATOR_TOKENS` | Who the operators are, as `name:token,name:token` | |
| `HOST`, `PORT` | Where the server listens | 127.0.0.1, 8080 |
| `HOSTS` | The names that it answers to | |
| `DATA` | The folder that it keeps its data in | data/ |

## Routes

| Route | Who | What |
|-|-|-|
| `PUT /machine` | operators | Sets `node_count`, up to 1,000,000. Nodes are numbered from 1 |
| `POST /keys` | operators | Issues a key with a `label` and a `role`: `scheduler`, or `leader` with a `project` |
| `GET /keys`, `DELETE /keys/:id` | operators | Lists keys, or revokes one |
| `POST /events` | the scheduler, operators | Saves all or none of up to 10,000 `events` (4 MiB), and counts those `recorded` and `repeated` |
| `GET /breakdown?from&to` | operators | The categories, and each project's share, with an optional `unit` |
| `GET /conflicts?from&to` | operators | Each conflict's time, nodes and `claims`, with the one that counted first |
| `GET /missed-starts?from&to` | operators | Each time that a ready job would have fit, with the nodes that sat idle |
| `GET /usage?project&from&to` | its leaders, operators | The project's usage and waits |
| `GET /jobs?project&from&to` | its leaders, operators | The same for each job, in order of submission |
| `GET /healthz` | anyone | Whether the server is up |

Times are RFC 3339, in whole seconds, and a range includes `from` but not `to`. `/conflicts`,
`/missed-starts` and `/jobs` take an `offset` and a `limit` (1,000, or up to 10,000), and give the
whole list's `count`. An error has an `error` code, a `message`, and the `field` at fault if there's
one.

## Events

| `type` | Fields | Notes |
|-|-|-|
| `job_submitted` | `at`, `job`, `project`, `node_count` | |
| `job_started` | `at`, `job`, `nodes` | Nodes are written as in `"1-64,70"` |
| `job_ended` | `at`, `job` | Also for a job that's canceled while it waits |
| `job_blocked`, `job_unblocked` | `at`, `job`, `reason` | The reason is `dependency`, `quota` or `user` |
| `node_failed`, `node_repaired` | `at`, `node` | |
| `nodes_reserved` | `reservation`, `nodes`, `from`, and optionally `to` and `job` | With a `job`, it's a *hold* for that job |
| `reservation_released` | `at`, `reservation` | Ends it early, or cancels it |

Jobs, projects and reservations are named by text of up to 200 bytes. Events may arrive late, in any
order, and more than once. One that contradicts a recorded event gets 409, so a wrong event can't be
corrected.

### Connecting a scheduler

**Use each name once.** A job has one submission, one start and one end, and a reservation has one
set of nodes and times. So a job that's requeued needs a new name, such as `1234.2`, and so does a
hold that's moved. End the old job, or release the old hold, too. Under the old name, the new event
gets 409, and nothing in its batch is saved.

**Post any event that was lost.** You can do that at any time, and the reports then correct
themselves. Until you do, the charge or the blame goes to the wrong place:

| If this is lost | The charge | The blame |
|-|-|-|
| A job's start | Nobody is charged. The job looks as if it waited, and was canceled at its end | Its nodes look idle. While it would have fit, they're `unexplained`, and it's listed as a missed start. No conflict is flagged |
| A running job's end | The job keeps its nodes, and its project goes on being charged. Later jobs on those nodes aren't charged for them | Those nodes stay `running`. Each later job on them is flagged as a conflict |
| A waiting job's end | No charge changes | The job waits forever. Whenever it's ready and would fit, the free nodes are `unexplained`, which can hide a real shortage |
| An unblock | No charge changes | The job looks blocked until it starts or ends. Idle time that was `unexplained` or `too_few_nodes_free` may show as `jobs_blocked`, and the job has no missed start. Nothing is flagged |

## Categories

In each second, a node is in the first of these that applies.

| Category | When |
|-|-|
| `down` | It has failed, and hasn't been repaired |
| `running` | A job is running on it |
| `reserved` | It's in a reservation that names no job, as for maintenance |
| `held_for_large_job` | It's in a hold for a job that's waiting |
| `no_demand` | No job is waiting |
| `unexplained` | A ready job would fit in the free nodes plus the idle ones held for it |
| `jobs_blocked` | No job is ready, or a blocked job would fit |
| `too_few_nodes_free` | A ready job is waiting, and no waiting job would fit |

Jobs, failures, reservations and holds are all claims on a node. Any two at once are a conflict,
except one job with one hold, which is how nodes are drained. Between two of a kind, the one that
began first counts, and then the first by name. A job is only charged while its claim counts, and the
rest of its time is shown as `uncharged_node_seconds`.

## Node-hours

The breakdown's `unit` is `node_seconds`, which is the default, or `node_hours`. For node-hours, the
range may begin at any second, but has to be a whole number of hours long (400).

    api '/breakdown?from=2027-01-06T09:00:00Z&to=2027-01-06T10:00:00Z&unit=node_hours'

```json
{"from":"2027-01-06T09:00:00Z","to":"2027-01-06T10:00:00Z","node_count":10,"total_node_hours":10,
 "categories":{"running":6,"down":0,"reserved":0,"no_demand":2,"held_for_large_job":0,
               "jobs_blocked":0,"too_few_nodes_free":2,"unexplained":0},
 "conflicted_node_hours":0,"projects":[{"project":"climate","used_node_hours":6}]}
```

Each figure is a whole number, less than one from its exact value. The categories still add up to the
total, and the projects to `running`. Figures are the nearest, with a half going up, whenever those
add up. Otherwise the largest fractions go up, as many as the sum needs, and of equal fractions, the
one that's listed first. So 0.5 `running` and 9.5 `no_demand` are shown as 1 and 9.

The projects are in the same order as in node-seconds, even if they show 0. Rounded figures for
adjoining ranges needn't add up to those for the whole, so ask for the whole range, or add up
node-seconds.

## Blocked jobs

A waiting job is *blocked* while any of its three reasons is on, and otherwise *ready*. `/usage` and
`/jobs` give the part of `waiting_seconds` that was spent blocked, as in
`"blocked_seconds":{"dependency":1800,"quota":0,"user":0}`. A second with several reasons counts
once, for the first in that order.

## Missed starts

Each second in which a ready job would fit belongs to one such job: the first submitted, and then the
first by name. A missed start is a whole unbroken stretch of one job's seconds, cut to the range.

```json
{"count":1,"missed_starts":[{"from":"2027-01-06T09:00:00Z","to":"2027-01-06T09:01:00Z","job":"1",
 "project":"climate","node_count":6,"unexplained_node_seconds":600,"held_node_seconds":0}]}
```

`unexplained_node_seconds` are all the free nodes in those seconds, and `held_node_seconds` are the
idle nodes that were held for that job. It's listed even if no node was free, so a scheduler that
stalls behind a hold shows up. The largest sum of the two comes first, and then the earliest.

## What a leader can learn

A leader sees their own project's submissions, starts and ends, and when and why its waiting jobs
were blocked. Of everything else, they can only learn how many of each of their jobs' nodes were
counted for something else, in each second. That happens when a node is down, or has another job
whose claim comes first, and it shows as `uncharged_node_seconds`. They aren't told which node it
was, or what took it. They can also tell whether the machine has been described. A report replays
the whole machine, so the time that it takes, and whether it runs into a limit, hint at how busy
that was.

## What's proved, and what's tested

*Proved* means that the compiler has shown it for every range, and for every history that the server
can save. *Tested* means that it has been tried on chosen and random examples. To check both, run
`stet prove --thorough`, and then `stet test --thorough --scripts`.

### Proved

The reports are proved to agree with slow, plain definitions that look at each node in each second.

- **The breakdown is right, and adds up.** Each category is what Categories, above, says, and each
  project's share is what its jobs were charged. The categories add up to the machine's nodes times
  the range's seconds, and the shares add up to `running`.
- **A shortage is only blamed when there was one.** Free nodes count as `too_few_nodes_free` exactly
  when a ready job is waiting, and no waiting job would fit in the free nodes plus the idle ones held
  for it.
- **Conflicts are counted once.** Only the claim that counts is charged, and the node-second is in
  `conflicted_node_seconds` once. The pages of `/conflicts` together have each such node-second once,
  and no others, in order of time and then of lowest node. Each conflict names its claims, with the
  one that counted first, and lasts until they change. Every page has the right `count`.
- **Missed starts are real, and none is left out.** Each is as Missed starts, above, says, so its job
  was ready and would have fit. The pages have each such second once, in the order given there, and
  have the right `count`. Their `unexplained_node_seconds` add up to the breakdown's `unexplained`.
- **Node-hours are rounded as Node-hours, above, says.** The total is exact, and every other figure is
  less than a node-hour from its exact value. The categories add up to the total, and the projects to
  `running`. The projects keep their order. Only a range of whole hours is converted.
- **A project's figures are right.** Each field of `/usage`, and each page of `/jobs`, is what the
  events give, and the totals can't overflow.
- **A project's figures are private.** Only an operator, or a leader of that project, gets them. They
  depend only on the project's own submissions, starts and ends, on when and why its waiting jobs
  were blocked, and on which nodes its jobs lost when.
- **Events are kept as they were posted.** An event is refused exactly when it doesn't fit the machine
  or the recorded events. An accepted batch adds all of its events, and nothing else. No route changes
  or removes an event, or resizes a machine that has any.
- **The order of events doesn't matter.** Events that all fit in one order fit in any other. Their
  order, batches and repeats make no difference to the breakdown's node-seconds, or to a project's
  usage and jobs.

The compiler also checks that each report is only made by its own route.

The proofs have limits:
- They're about the reports that are returned. One may still panic, or run out of time or memory.
- They begin with events that have been read, and end before a report is written as JSON. They trust
  the store and the sign-in library. Backups, below, says what damage the store misses.
- They need each saved job's times to be in order. A new store has that, and each change is proved
  to keep it, but nothing checks the rows as they're loaded.

A proof is only as good as its definitions. To check those, start with src/facts.stet,
src/meaning.stet and src/measures.stet, and then read the ones for the subject:

| Subject | Where its definitions and claims are |
|-|-|
| The breakdown | src/breakdown.stet, and the top of src/sweep.stet |
| Conflicts | The tops of src/conflicts.stet, src/conflicts_truth.stet and src/conflicts_whole.stet |
| Missed starts | The tops of src/missed_starts.stet and src/missed_starts_truth.stet |
| Node-hours | src/hours.stet and src/breakdown_in_hours.stet |
| A project's figures | The top of src/usage_truth.stet, src/access.stet and src/sameness.stet |
| Events and their order | src/history.stet, src/state.stet and src/sameness.stet |

### Checked as the server runs

- The server checks the role of each route's caller, and again of each change's author.
- A report fails with 500 if an index gives it a row twice, or if its replay goes backward, queues a
  job twice or ends something that hasn't begun.

### Only tested

- **Who may call what.** Each token signs in with the right role and project, so no key acts as an
  operator, and a revoked key stops working. Each route asks for the role in the table of routes,
  which keeps `/breakdown`, `/conflicts` and `/missed-starts` to operators. A leader can't tell which
  node a job lost, or learn more from a refusal.
- **Requests and replies.** Times, nodes and JSON are read and written correctly, and each route passes
  on what it was asked. `/breakdown` answers in the `unit` that was asked for, and accepts any range of
  whole hours.
- **Batches.** A batch of good events is accepted, a refused one saves nothing, and the reply says how
  many were `repeated`. Acknowledged events survive crashes, power failures and racing callers.
- **Some of the ordering.** The breakdown lists each project once, largest first. In node-hours, that
  also decides which of two projects with equal fractions goes up. A conflict's later claims are in
  order of precedence, and shuffled and repeated events give the same bytes.
- **Reports don't panic.** They're also compared with a separate model, on random worlds of up to 70
  nodes and 60 jobs that last from seconds to thousands of years, and run on a million nodes.
- **Reports stay small.** Their memory doesn't grow with events outside the range, or with how
  scattered a claim's nodes are, and an early page of conflicts takes little.
- **Reports stay quick.** Their time doesn't grow with later jobs and reservations, or with how wide a
  claim is. The breakdown stays quick when claims pile up on a node, and missed starts do with 10,000
  jobs waiting. Size, below, has the cases that are slow.

The access test says "Not tested" of `POST /events`, because it can't make up a time or a set of
nodes. Another test sends each kind of event as each kind of caller.

`stet test --scripts` leaves out three of the years in Size, below, which take minutes and 4 GB of
memory. To check those:

    stet build && stet build slow/long_years.stet -o tmp/long_years
    top=$PWD; (cd "$(mktemp -d)" && PROGRAM=$top/tmp/main PORT=8123 URL=http://127.0.0.1:8123 $top/tmp/long_years)

## Size

A report is stopped after two minutes (504) or at 2 GiB (507), so ask for many years in parts.
Node-seconds for adjoining ranges add up. These were measured on four cores, with 10,000 nodes unless
a row says otherwise. The last two columns are for any of the five reports on the whole year.

| A year of | The data's memory | A report's time | Its memory |
|-|-|-|-|
| A million jobs, each on 100 neighboring nodes | 90 MB | 2 s | 500 MB |
| The same, each blocked once | 140 MB | 3 s | 550 MB |
| The same jobs, each on 100 scattered nodes | 590 MB | 6 to 14 s | 500 MB |
| A hold on 2,000 scattered nodes that moves every five minutes | 3.3 GB | 8 to 17 s | 50 MB |
| A hold on 8,000 neighboring nodes that moves every 30 s | 90 MB | 2 s | 300 MB |
| A job each hour on all of 1,000,000 nodes | 20 MB | 0.05 s | 50 MB |

In the first, a report on a day took 0.02 s, and a month 0.2 s. The breakdown takes about as long in
either unit, even with a million projects.

**Scattered nodes.** Each span of a list, such as `1-64` or `70`, takes about 5 bytes of the data's
memory, or 16 if the list is over about 1 KB. Keep the data under half of the server's memory, since
events get 507 once three quarters is in use. Starting on the 3.3 GB took up to 20 s.

**Wide claims.** A claim's time goes by its spans, and by how many different claims are already on its
nodes, and not by how many nodes it has. So a wide hold is slow over scattered jobs: with a different
job on each neighboring node, 30 days of the hold that moves every 30 s took 47 s. Nodes with over 16
claims each, as after many lost ends, are as slow as that too.

**Other times.** A report keeps nothing of events outside its range, and doesn't read later jobs or
reservations. It does read every failure and repair, which took 0.25 s for 3.65 million, and each
earlier hold that has no `to` and was never released.

**Long queues.** `/missed-starts` takes about as long as the breakdown, even with 10,000 jobs waiting.
Thousands of holds at once slow the breakdown, `/usage` and `/jobs`: with 5,000 held for blocked
jobs, a breakdown of 100,000 other jobs took 3 s.

**Conflicts after lost ends.** A job whose end is missing is in every later range, and conflicts with
each later job on its nodes. With 1% of the million jobs' ends missing, the first page of their two
million conflicts took 3 s. It's far worse if many are lost together. With about 240,000 jobs of 1 to
512 nodes in 90 days, and the second week's ends lost, `/conflicts` for the 90 days takes over a minute
or gets 504, and one day takes up to 7 s.

A small `limit` doesn't make it quick, since every conflict in the range is found for the `count`. A
shorter range does, so ask for a day or an hour at a time, and post the missing ends. A page also needs
room for the conflicts before it, so move `from` forward in place of using a large `offset`.

Over centuries, a total can pass 2^53, which some JSON readers round. Those of `/usage` can pass 2^63.

## Backups

The folder `DATA` is the only copy of the events and keys. The server refuses to start if its journal,
which is in state.0 and state.1, is garbled in the middle, or is shorter than it was at a clean stop.
This damage can go unnoticed:

- **A journal that loses its end after a crash or a kill,** or in a copy of a running server's folder.
  It looks like a write that was cut off, so the server starts with what's left. Acknowledged events
  are gone, reports are wrong, and **keys that were revoked in the lost part work again.** `/healthz`
  says `ok`. At most, there's a `journal:` line in the log and a file state.torn.
- **An older copy of the whole folder,** which has the same effects.
- **A folder that's missing or empty.** The server warns, and starts with no data. Set `DATA_THERE=1`
  after the first start, and it refuses instead.

To back up, stop the server cleanly, with SIGTERM, and wait for it to exit. That writes state.end, by
which a journal that's later cut short is refused. Then copy the whole folder, start the server again,
and keep the copy on another machine, as privately as the data.

    tar -C data -czf backup.tar.gz .

To restore, stop the server, and unpack the backup in an empty folder:

    mv data data.damaged && mkdir -m 700 data && tar -C data -xzf backup.tar.gz

After a restore, or a crash that may have damaged the disk:
1. Start the server where only operators can reach it. Read `GET /keys`, revoke again any key that had
   been revoked, and replace any that's missing. So keep a list of revocations somewhere else.
2. Have the scheduler post again every event that it has sent since the backup. Repeats do no harm, and
   `recorded` counts those that had been lost.
