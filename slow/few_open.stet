// Times `suggest` at full size, when hardly any questions are open.

import ../bench/verdict
import ../bench/waiting

fn main() -> u8 { verdict.exit_code(waiting.check_hard_cases()) }
