// Times `suggest` at full size, and with one question left. slow/few_open.stet has harder cases.

import ../bench/verdict
import ../bench/waiting

fn main() -> u8 { verdict.exit_code(waiting.check_usual_cases()) }
