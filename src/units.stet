// The quantities that the server works in. Their ranges are checked where they're read.

pub type Watts = Int where 0 <= it <= 1_000_000
