// Runs recovery.stet's pipelines as borrowing ones. It takes the same arguments.

import ./recovery

fn main() -> u8 { recovery.check(:borrowing, default_count: 100) }
