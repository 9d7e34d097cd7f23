// Runs blame.stet's pipelines as borrowing ones. It takes the same arguments.

import ./blame

fn main() -> u8 { blame.check(:borrowing) }
