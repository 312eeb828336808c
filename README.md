# Where Node Hours Went

An HTTP service that replays a supercomputer's job and node events to account for all its capacity,
including why nodes sat idle while jobs waited.
