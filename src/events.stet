// What the scheduler posts.
import json { Json }
import ./nodes { NodeCount, NodeSet }
import ./periods { Time }

// The scheduler's name for a job or a project.
pub type Name = Text where 1 <= it.size <= 200

pub type Event = job_submitted(JobSubmitted) | job_started(JobStarted) | job_ended(JobEnded)

pub Event is Json { tag = :member("type") }

pub data JobSubmitted { at: Time, job: Name, project: Name, node_count: NodeCount }
pub data JobStarted { at: Time, job: Name, nodes: NodeSet }

// A job that ends without having started was canceled while it waited.
pub data JobEnded { at: Time, job: Name }
