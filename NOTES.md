# Notes

## Open questions
SPEC.md is silent on these. Each has the answer that the program gives today.

- **How do we know that nodes are held for a large job?** Only the scheduler knows, so it has to
  say so, with a reservation that names the job. We take its word that the job is large. If it
  drains nodes without posting one, while a small job would fit, that time is unexplained.
- **Is reserved time idle?** A reservation that names no job, as for maintenance, is a category of
  its own beside running and down, and isn't idle. A job that runs in one is flagged as a conflict,
  so a reservation for a project's own use should be released as its jobs start.
- **Does the machine ever grow?** We assume not. Its size is fixed by the first event, and it's
  taken to have had that size at all times.
- **Can a wrong event be corrected?** No. An event that contradicts a recorded one is refused, so
  that history can't be rewritten. A missing event can be posted at any time.

## Rules that must always hold
1. For any range, the categories add up exactly to the machine's nodes times the range's seconds.
2. Idle time is blamed on too few free nodes only when jobs were waiting and none would fit.
3. Conflicting claims on a node are flagged and counted once, so two projects are never charged for
   the same node-second.
4. A project's leader sees that project's usage and waits, and nobody else's. Only operators see the
   whole breakdown.
5. An event that was acknowledged is never lost or changed, and only the scheduler or an operator
   can add one.
6. The same events give the same answers, in whatever order they arrive and however often.
