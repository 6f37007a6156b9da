// Runs test/memory.stet with its digits in JavaScript's typed arrays. Its own `main` can fail with
// FailedRule, so that one gets BigInts. See test/long_numbers.stet.

import ordinals { FailedRule }
import /test/memory

fn main() {
  memory.run() catch FailedRule(_) { panic("each rule is sound") }
}
