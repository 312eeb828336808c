# Where Node Hours Went

An HTTP service that replays a supercomputer's job and node events to account for all its capacity,
including why nodes sat idle while jobs waited.

## Running it

    stet build
    export TOKEN=$(head -c 24 /dev/urandom | base64)
    OPERATOR_TOKENS="olga:$TOKEN" tmp/main &

`OPERATOR_TOKENS` lists the operators as `name:token,name:token`. The server listens on `HOST` and
`PORT` (127.0.0.1:8080), answers to the names in `HOSTS`, and keeps its data in the folder `DATA`
(data/). Describe a machine, post some events, and ask where an hour went:

    api() { route=$1; shift; curl -s "127.0.0.1:8080$route" -H "Authorization: Bearer $TOKEN" "$@"; }
    api /machine -X PUT --json '{"node_count": 10}'
    api /events --json '{"events": [
      {"type": "job_submitted", "at": "2027-01-06T09:00:00Z", "job": "1", "project": "climate", "node_count": 6},
      {"type": "job_started", "at": "2027-01-06T09:01:00Z", "job": "1", "nodes": "1-6"},
      {"type": "job_submitted", "at": "2027-01-06T09:30:00Z", "job": "2", "project": "fusion", "node_count": 8}
    ]}'
    api '/breakdown?from=2027-01-06T09:00:00Z&to=2027-01-06T10:00:00Z'

```json
{"from":"2027-01-06T09:00:00Z","to":"2027-01-06T10:00:00Z","node_count":10,"total_node_seconds":36000,
 "categories":{"running":21240,"down":0,"reserved":0,"no_demand":6960,"held_for_large_job":0,
               "too_few_nodes_free":7200,"unexplained":600},
 "conflicted_node_seconds":0,"projects":[{"project":"climate","used_node_seconds":21240}]}
```

Give a project's leader a key. Its `token` is shown only in this reply.

    api /keys --json '{"label": "Ann", "role": "leader", "project": "climate"}'

## Routes

| Route | Who | What |
|-|-|-|
| `PUT /machine` | operators | Sets `node_count`, up to 1,000,000. Nodes are numbered from 1 |
| `POST /keys` | operators | Issues a key with a `label` and a `role`: `scheduler`, or `leader` with a `project` |
| `GET /keys`, `DELETE /keys/:id` | operators | Lists keys, or revokes one |
| `POST /events` | the scheduler, operators | Saves all or none of up to 10,000 `events` (4 MiB), and counts those `recorded` and `repeated` |
| `GET /breakdown?from&to` | operators | The categories, and each project's share |
| `GET /conflicts?from&to` | operators | Each conflict's time, nodes and `claims`, with the one that counted first |
| `GET /usage?project&from&to` | its leaders, operators | The project's usage and waits |
| `GET /jobs?project&from&to` | its leaders, operators | The same for each job, in order of submission |
| `GET /healthz` | anyone | Whether the server is up |

Times are RFC 3339, in whole seconds, and a range includes `from` but not `to`. `/conflicts` and
`/jobs` take an `offset` and a `limit` (1,000, or up to 10,000), and give the whole list's `count`.
An error has an `error` code, a `message`, and the `field` at fault if there's one.

## Events

| `type` | Fields | Notes |
|-|-|-|
| `job_submitted` | `at`, `job`, `project`, `node_count` | |
| `job_started` | `at`, `job`, `nodes` | Nodes are written as in `"1-64,70"` |
| `job_ended` | `at`, `job` | Also for a job that's canceled while it waits |
| `node_failed`, `node_repaired` | `at`, `node` | |
| `nodes_reserved` | `reservation`, `nodes`, `from`, and optionally `to` and `job` | With a `job`, it's a *hold* for that job |
| `reservation_released` | `at`, `reservation` | Ends it early, or cancels it |

Jobs, projects and reservations are named by text of up to 200 bytes. Events may arrive late, in any
order, and more than once. One that contradicts a recorded event gets 409.

## Categories

In each second, a node is in the first of these that applies.

| Category | When |
|-|-|
| `down` | It has failed, and hasn't been repaired |
| `running` | A job is running on it |
| `reserved` | It's in a reservation that names no job, as for maintenance |
| `held_for_large_job` | It's in a hold for a job that's waiting |
| `no_demand` | No job is waiting |
| `too_few_nodes_free` | No waiting job would fit in the free nodes plus the idle ones held for it |
| `unexplained` | A waiting job would fit |

Jobs, failures, reservations and holds are all claims on a node. Any two at once are a conflict,
except one job with one hold, which is how nodes are drained. Between two of a kind, the one that
began first counts, and then the first by name. A job is only charged while its claim counts, and the
rest of its time is shown as `uncharged_node_seconds`.

## What's proved, and what's tested

Proved, for every history and range, of each report that's returned:
- The breakdown's categories add up to the machine's nodes times the range's seconds, and the
  projects' shares add up to `running`.
- At each step of the replay, each node is counted in exactly one way. Two jobs on a node, or a job
  on one that's down or reserved, count as a conflict.
- A step adds to `too_few_nodes_free` only if the replay's queue has jobs, and none of them would fit.
- A project's usage or jobs are only worked out for an operator or the holder of its leader's key,
  and the list has only jobs of that project. No key makes its holder an operator.
- No route changes or removes a recorded event, or resizes a machine that has events.

The proofs trust the store and the sign-in library. The compiler checks that only the operators'
routes make the breakdown and the conflicts, and each change is checked for its author's role.

Only tested:
- That the replay has the right jobs waiting and the right claims on each node at each moment, and so
  each category's amount, the list of conflicts, and each project's usage and waits. These are
  compared with a model that counts each node in each second, on shuffled and repeated events.
- That acknowledged events survive crashes and power failures, that racing callers don't corrupt
  them, and that a revoked key stops working.

## Size

On four cores, with 10,000 nodes and a year of a million jobs, the data took 130 MB of memory. A report
on a day took 0.05 s, a month 0.4 s, and the year 5 s and another 450 MB. A report is stopped at 60 s
of CPU time or 2 GiB, so ask for many years in parts. Node-seconds for adjoining ranges add up.
