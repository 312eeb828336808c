# Notes

## Open questions
SPEC.md is silent on these. Each has the answer that the program gives today.

- **How do we know that nodes are held for a large job?** Only the scheduler knows, so it has to
  say so, with a reservation that names the job. We take its word that the job is large. If it
  drains nodes without posting one, while a small job would fit, that time is unexplained.
- **Is a hold still to blame once its job would fit?** We say yes. Idle nodes that are held for a job
  count as held until it starts, even if it already has all that it needs. So a scheduler that
  stalls with a hold in place doesn't show up as unexplained.
- **What if a job's end is lost?** The job keeps its nodes until the end is posted, and is charged for
  them. Later jobs on those nodes are flagged as conflicts, and aren't charged. The other choice is
  to charge the job that started last. If the start is lost, the job looks as if it waited and was
  canceled, and nothing is flagged.
- **How much is unexplained when a small job would fit?** All of the free nodes are, even if the job
  would only use one. We can't see dependencies or quotas, so a job that waits on those counts too.
- **Is reserved time idle?** A reservation that names no job, as for maintenance, is a category of
  its own beside running and down, and isn't idle. A job that runs in one is flagged as a conflict,
  so a reservation for a project's own use should be released as its jobs start.
- **Does the machine ever grow?** We assume not. Its size is fixed by the first event, and it's
  taken to have had that size at all times.
- **Can a wrong event be corrected?** No. An event that contradicts a recorded one is refused, so
  that history can't be rewritten. A missing event can be posted at any time.
- **May a leader learn that their job lost a node to something else?** We say yes, since what they're
  charged depends on it. They aren't told what took the node, or whose it was.

## Rules that must always hold
1. For any range, the categories add up exactly to the machine's nodes times the range's seconds.
2. Idle time is blamed on too few free nodes only when jobs were waiting and none would fit.
3. Conflicting claims on a node are flagged and counted once, so two projects are never charged for
   the same node-second.
4. A project's leader sees that project's usage and waits, and nobody else's. Only operators see the
   whole breakdown. Of other events, a leader's replies show only how many nodes their own jobs lost
   in each second.
5. An event that was acknowledged is never lost or changed, and only the scheduler or an operator
   can add one.
6. The same events give the same answers, in whatever order they arrive and however often. Of two
   that contradict each other, the first to arrive is kept.

## Other rules
- A range may reach past the latest event. What was running, waiting, down or reserved stays so, and
  a report changes when late events arrive. Time before the first event is no demand.
- A job's or a reservation's name is used once. A requeued job or a moved hold needs a new name.
- A job's submission, start and end can share a second, but can't go backward (409).
- A job may start on more or fewer nodes than it asked for. It waits for the number that it asked
  for, and is charged for those that it got.
- A job whose submission hasn't been posted never waits, and its share is under the project `null`.
- A job or an event that doesn't fit the machine gets 400. Until the machine has been described,
  events and reports get 409.
- A batch that takes over 2 s to save gets 422, and has to be sent in parts. That takes thousands of
  events for jobs that each have thousands of scattered nodes.
- A failure and a repair of one node in the same second leave it as it was. A second failure before a
  repair, or a repair of a working node, changes nothing.
- A failure doesn't end the job on that node. Only `job_ended` does.
- A project's `waiting_seconds` are only those inside the range. Its median and longest waits are the
  whole waits of the jobs that started in the range, and of two middle waits the median is the longer.
- `/jobs` lists the jobs that were submitted before `to`, and hadn't ended before `from`.
- A conflict is cut to the range, and becomes a new one whenever its claims change.
- A key for another project gets 403 whether or not that project exists. Names are case-sensitive.
- A key belongs to the laboratory, and works until it's revoked, even if the operator who issued it
  has left.
