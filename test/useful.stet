// Compares suggested questions with random ones. slow/useful.stet runs all 200 studies.

import ../bench/gains
import ../bench/verdict

fn main() -> u8 { verdict.exit_code(gains.check(50)) }
