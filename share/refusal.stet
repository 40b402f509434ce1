// Why a request for clearance can be refused. A request's `reasons` are made of these.
pub const path_is_live = "A path is live"
pub const not_tested_dead = "Not tested dead"
