// Times `suggest` at full size, when hardly any questions are open.

import ../bench/waiting

fn main() -> u8 {
  if waiting.check_hard_cases() { 0 } else { 1 }
}
