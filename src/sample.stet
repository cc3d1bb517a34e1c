// A made-up export from a seed merchant, with faults planted in it for practice.

pub const name = "sample-orders"
pub const bytes: [u8] = embed "../samples/orders.txt"
