// Stint is a small history for tests, with two withdrawn releases.
import ./heron { with_lines }

pub const stint = """
  product Stint
  file stint.conf
  release 1.0
  setting port = 80
  setting retries = 3
  release 1.1
  withdrawn | It can lose data.
  rename port to listen
  default retries = 5
  release 1.2
  release 2.0
  rename listen to address
  release 2.1
  withdrawn
  default retries = 9

  """

pub fn stint_with(edits: [(Int, Str)]) -> Text { with_lines(stint, edits) }
