// The calendar of the scripts that post a whole year.
import ./service { Range }

pub const hour = 3600
pub const day = 24 * hour

const new_year = 1_767_225_600  // 2026-01-01T00:00:00Z

pub const year = Range { from: new_year, to: new_year + 365 * day }
