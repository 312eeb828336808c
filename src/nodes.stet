// The machine's nodes, which are numbered from 1.

// This is several times the largest machine that has been built.
pub const max_nodes = 1_000_000

pub type NodeCount = Int where 1 <= it <= max_nodes
