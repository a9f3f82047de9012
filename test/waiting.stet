// Times `suggest` at full size, and with one question left. slow/few_open.stet has harder cases.

import ../bench/waiting

fn main() -> u8 {
  if waiting.check_usual_cases() { 0 } else { 1 }
}
