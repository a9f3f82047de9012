// Compares suggested questions with random ones. slow/useful.stet runs all 200 studies.

import ../bench/gains

fn main() -> u8 {
  if gains.check(50) { 0 } else { 1 }
}
