# Notes

## Open questions
None.

## Rules that must always hold
1. For any range, the categories add up exactly to the machine's nodes times the range's seconds, or
   in node-hours, times its hours.
2. Idle time is blamed on too few free nodes only when a ready job was waiting, and no waiting job
   would fit.
3. Conflicting claims on a node are flagged and counted once, so two projects are never charged for
   the same node-second.
4. A project's leader sees that project's usage and waits, and nobody else's. Only operators see the
   whole breakdown and the missed starts. Of other events, a leader's replies show only how many
   nodes their own jobs lost in each second, and when and why their own jobs were blocked.
5. An event that was acknowledged is never lost or changed, and only the scheduler or an operator
   can add one.
6. The same events give the same answers, in whatever order they arrive and however often. Of two
   that contradict each other, the first to arrive is kept.
7. For any range, missed starts never overlap, none names a job that was blocked or wouldn't fit,
   and their `unexplained_node_seconds` add up exactly to the breakdown's `unexplained` in
   node-seconds.
8. No figure in node-hours is a whole node-hour or more from its exact value.
9. Events that have no bearing on a range never make its reports fail.

## Other rules
README.md has the rules for the categories, blocks, missed starts, node-hours, names and lost events.
These are the rest.

### Events
- The machine never grows. Its size is fixed by the first event of any kind, and it's taken to have
  had that size at all times. Until it has been described, events and reports get 409, and after that
  an event that doesn't fit it gets 400.
- A job's submission, start and end can share a second, but can't go backward (409).
- A node's failure goes on and off by itself, and so does each reason for blocking each job. Going on
  and off in the same second changes nothing, and nor does going on or off twice. These events never
  contradict another, and a block may be dated or posted before its job's submission.
- A batch that takes over 2 s to save gets 422, and has to be sent in parts. That takes thousands of
  events for jobs that each have thousands of scattered nodes.

### Jobs and reservations
- A job may start on more or fewer nodes than it asked for. It waits for the number that it asked
  for, and is charged for those that it got.
- A job whose submission hasn't been posted never waits, and its share is under the project `null`.
- A failure doesn't end the job on that node. Only `job_ended` does.
- Nodes are only held for a job if the scheduler posts a reservation that names it, and we take its
  word that the job is large. They're held for as long as that job waits, even if it's blocked or
  already has all that it needs, and a hold for an unknown job does nothing. Draining nodes without a
  hold, while a ready job would fit, is unexplained.
- A reservation that names no job isn't idle time. A job that runs in one is flagged as a conflict,
  so a reservation for a project's own use should be released as its jobs start.

### Reports
- A range may reach past the latest event. What was running, waiting, down or reserved stays so, and
  a report changes when late events arrive. Time before the first event is no demand.
- A project's `waiting_seconds` are only those inside the range. Its median and longest waits are the
  whole waits of the jobs that started in the range, and of two middle waits the median is the longer.
- `/jobs` lists the jobs that were submitted before `to`, and hadn't ended before `from`.
- A conflict is cut to the range, and becomes a new one whenever its claims change.
- `conflicted_node_hours` is part of no sum, and is always the nearest. So under half a node-hour of
  conflicts shows as 0, though `/conflicts` lists them.

### Keys and health
- A key for another project gets 403 whether or not that project exists. Names are case-sensitive.
- A key belongs to the laboratory, and works until it's revoked, even if the operator who issued it
  has left.
- `/healthz` says `ok` whenever the server is up, even if a full disk keeps it from saving events.
