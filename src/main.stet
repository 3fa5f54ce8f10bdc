// oncall starts dictionary programs when they're needed, and retires them when they're idle.
fn main() -> u8 { 0 }
