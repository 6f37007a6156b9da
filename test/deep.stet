// Saves a deep ordinal and reads it back inside a task, as a server would.

import bytes
import ordinals { Ordinal }
import tasks

// README.md promises 100,000 levels. This is more, since a frame's size varies between builds.
const height = 150_000

data LostOrdinal { levels: Size }

fn main() {
  var tower = Ordinal.one()
  for _ in 0..height { tower = Ordinal.omega_to(tower) }
  saved = tasks.isolated(() => bytes.encode(tower))
  is_back = tasks.isolated(() => bytes.try_decode<Ordinal>(saved) == tower) catch _ { false }
  if not is_back { fail LostOrdinal { levels: height } }
}
