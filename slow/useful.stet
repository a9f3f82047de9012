// Compares suggested questions with random ones, in the 200 studies that README.md reports.

import ../bench/gains

fn main() -> u8 {
  if gains.check(gains.full_count) { 0 } else { 1 }
}
