// Heron is a small history for tests, with one of nearly everything.
pub const heron = """
  product Heron
  file heron.conf
  release 1.0 | The first release | Jan 2025
  setting port = 80 | The port to listen on
  setting timeout = 30s | How long to wait
  feature cache | Keep copies of pages
  setting cache_size of cache = 64MB | How much is kept
  release 2.0
  stopover for cache: heron cache rebuild | Only 2.0 reads the old cache.
  rename port to listen | It can hold an address too.
  default timeout = 10s | Slow clients are dropped <b>sooner</b>.
  release 3.0
  rename listen to port
  split timeout into timeout, idle_wait | Idle clients can wait longer.
  fork cache | Where do you keep copies?
  branch memory takes cache_size as memory_size | In memory
  branch disk takes cache_size as disk_size | On disk
  default disk_size = 1GB | Disks are big.

  """

pub fn heron_with(edits: [(Int, Str)]) -> Text { with_lines(heron, edits) }

// A history with some of its lines, counted from 1, replaced.
pub fn with_lines(history: Str, edits: [(Int, Str)]) -> Text {
  var rows = history.lines().map(it => Text(it))
  for (number, text) in edits { rows[number - 1] = text }
  rows.join("\n")
}
