// What the scheduler posts.
import json { Json }
import ./nodes { NodeCount, NodeId, NodeSet }
import ./periods { Time }
import ./reasons { Reason }

// The scheduler's name for a job, a project or a reservation.
pub type Name = Text where 1 <= it.size <= 200

pub type Event =
  | job_submitted(JobSubmitted)
  | job_started(JobStarted)
  | job_ended(JobEnded)
  | job_blocked(BlockChanged)
  | job_unblocked(BlockChanged)
  | node_failed(NodeChanged)
  | node_repaired(NodeChanged)
  | nodes_reserved(NodesReserved)
  | reservation_released(ReservationReleased)

pub Event is Json { tag = :member("type") }

pub data JobSubmitted { at: Time, job: Name, project: Name, node_count: NodeCount }
pub data JobStarted { at: Time, job: Name, nodes: NodeSet }

// A job that ends without having started was canceled while it waited.
pub data JobEnded { at: Time, job: Name }

pub data BlockChanged { at: Time, job: Name, reason: Reason }
pub data NodeChanged { at: Time, node: NodeId }

// With a `job`, this holds the nodes for that job as they fall idle. Without one, it takes them out
// of use, as for maintenance. Without a `to`, it lasts until it's released.
pub data NodesReserved {
  reservation: Name,
  nodes: NodeSet,
  from: Time,
  to: Time? = none,
  job: Name? = none,
}

// This ends a reservation early, or cancels one that hasn't begun.
pub data ReservationReleased { at: Time, reservation: Name }
