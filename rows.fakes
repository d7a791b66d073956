// Only tests can see a row's nodes.
pub fn nodes_of(row: Row) -> [u64; row_size] { row.nodes }
