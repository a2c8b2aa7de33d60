// Tern is a small history for tests, whose one stopover falls between two changes to a setting.
pub const tern_header = "product Tern\nfile tern.conf\n"

const opening = tern_header + """
  release 1.0
  setting keep_days = 90
  feature vault
  release 2.0
  stopover for vault: tern rekey
  default keep_days = 30
  release 3.0

  """

pub const tern = opening + "default keep_days = 7\n"
pub const tern_with_split = opening + "split keep_days into keep_files, keep_logs\n"
