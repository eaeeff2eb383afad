// For the tests that have no server.
pub fn jobs_for(tx: Tx, parent_id: Str) -> Int { Delivery {}.count_for(tx, parent_id) }
