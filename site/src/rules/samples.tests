// Small histories for tests.

// Heron has one of nearly everything.
pub const heron = """
  product Heron
  file heron.conf
  release 1.0 | The first release | Jan 2025
  setting port = 80 | The port to listen on
  setting timeout = 30s | How long to wait
  feature cache | Keep copies of pages
  setting cache_size of cache = 64MB | How much is kept
  release 2.0
  stopover for cache: heron cache rebuild | Only 2.0 reads the old cache.
  rename port to listen | It can hold an address too.
  default timeout = 10s | Slow clients are dropped <b>sooner</b>.
  release 3.0
  rename listen to port
  split timeout into timeout, idle_wait | Idle clients can wait longer.
  fork cache | Where do you keep copies?
  branch memory takes cache_size as memory_size | In memory
  branch disk takes cache_size as disk_size | On disk
  default disk_size = 1GB | Disks are big.

  """

pub fn heron_with(edits: [(Int, Str)]) -> Text { with_lines(heron, edits) }

// Stint has two withdrawn releases.
pub const stint = """
  product Stint
  file stint.conf
  release 1.0
  setting port = 80
  setting retries = 3
  release 1.1
  withdrawn | It can lose data.
  rename port to listen
  default retries = 5
  release 1.2
  release 2.0
  rename listen to address
  release 2.1
  withdrawn
  default retries = 9

  """

pub fn stint_with(edits: [(Int, Str)]) -> Text { with_lines(stint, edits) }

pub const tern_header = "product Tern\nfile tern.conf\n"

// Tern's one stopover falls between two changes to a setting.
const tern_opening = tern_header + """
  release 1.0
  setting keep_days = 90
  feature vault
  release 2.0
  stopover for vault: tern rekey
  default keep_days = 30
  release 3.0

  """

pub const tern = tern_opening + "default keep_days = 7\n"
pub const tern_with_split = tern_opening + "split keep_days into keep_files, keep_logs\n"

// A history with some of its lines, counted from 1, replaced.
fn with_lines(history: Str, edits: [(Int, Str)]) -> Text {
  var rows = history.lines().map(it => Text(it))
  for (number, text) in edits { rows[number - 1] = text }
  rows.join("\n")
}
