// Compares suggested questions with random ones, in the 200 studies that README.md reports.

import ../bench/gains
import ../bench/verdict

fn main() -> u8 { verdict.exit_code(gains.check(gains.full_count)) }
