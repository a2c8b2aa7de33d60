// The change history of Godwit, a made-up backup tool. godwit.tests checks that it hangs together.
import ./history { Branch, Feature, Fork, Note, Part, Product, Release, Setting, Stopover }

pub const product = Product { name: "Godwit", file_name: "godwit.conf", releases }

pub const releases: List<Release> = [
  v1_0,
  v1_1,
  v1_2,
  v2_0,
  v2_1,
  v2_2,
  v2_3,
  v3_0,
  v3_1,
  v3_2,
  v4_0,
  v4_1,
]

const v1_0 = Release {
  version: "1.0",
  date: "Mar 2022",
  headline: "The first release",
  notes: [
    setting("source", "~", "The folders to back up"),
    setting("target", "/var/backups", "Where backups are stored"),
    setting("exclude", "nothing", "Files to leave out"),
    setting("keep_days", "90", "How long old backups are kept"),
    setting("compression", "gzip", "How backups are packed"),
    setting("follow_links", "no", "Whether to follow symbolic links"),
    setting("threads", "2", "How many files are read at once"),
    setting("timeout", "60s", "How long to wait for a slow disk"),
    setting("log", "info", "How much detail is logged"),
    setting("output", "stderr", "Where the log is written"),
    feature("schedule", "Back up on a timetable"),
    setting("interval", "24h", "The time between backups", of: "schedule"),
    setting("on_battery", "yes", "Whether to run while unplugged", of: "schedule"),
    feature("encryption", "Lock backups with a key"),
    setting("key_file", "~/.godwit.key", "Where the key is kept", of: "encryption"),
    setting("cipher", "aes-128", "The cipher for new backups", of: "encryption"),
    feature("remote", "Keep a second copy elsewhere"),
    setting("remote_url", "ask", "Where the copy goes", of: "remote"),
    setting("retries", "3", "How often a failed upload is retried", of: "remote"),
    setting("part_size", "8MB", "The size of each uploaded piece", of: "remote"),
    feature("alerts", "Hear when a backup fails"),
    setting("alert_to", "root", "Who is told", of: "alerts"),
    setting("alert_on", "failure", "What they're told about", of: "alerts"),
    feature("tape", "Write backups to a tape drive"),
    setting("tape_device", "nst0", "The drive to use", of: "tape"),
  ],
}

const v1_1 = Release {
  version: "1.1",
  date: "Aug 2022",
  headline: "Browse your backups",
  notes: [
    feature("browse", "Open old backups as folders"),
    setting("browse_dir", "~/Backups", "Where those folders appear", of: "browse"),
    rename("exclude", "ignore", "It matches the word that Git uses."),
    rename("log", "verbosity", "People kept putting a file name in it."),
    new_default("threads", "4", "Backups finish sooner, but work the disk harder."),
  ],
}

const v1_2 = Release {
  version: "1.2",
  date: "Jan 2023",
  headline: "Verified backups",
  notes: [
    setting("verify", "never", "How often backups are read back"),
    rename("output", "log", "It's the name that people expected."),
    rename("interval", "every", "It reads more like a sentence."),
    new_default("follow_links", "yes", "Linked folders are now backed up too."),
  ],
}

const v2_0 = Release {
  version: "2.0",
  date: "Jun 2023",
  headline: "Buckets and servers",
  notes: [
    Note { change: :fork(remote_fork), why: "One driver couldn't serve both well." },
    rename("threads", "workers", "They're separate processes now."),
    rename("key_file", "keyring", "It can hold several keys."),
    new_default("compression", "zstd", "It's faster, but Godwit 1 can't read it."),
    new_default("follow_links", "no", "A loop of links could fill the disk."),
  ],
}

const remote_fork = Fork {
  feature: "remote",
  question: "Where does your second copy go?",
  branches: [
    Branch {
      name: "bucket",
      about: "Copy backups to a cloud bucket",
      takes: [("remote_url", "bucket_url"), ("retries", "retries"), ("part_size", "part_size")],
    },
    Branch {
      name: "ssh",
      about: "Copy backups to your own server",
      takes: [("remote_url", "ssh_host"), ("retries", "ssh_retries")],
    },
  ],
}

const v2_1 = Release {
  version: "2.1",
  date: "Nov 2023",
  headline: "Stronger keys",
  stopover: Stopover {
    command: "godwit keys rewrap",
    why: "Only 2.1 can convert an old encryption key. No later release can open one.",
    feature: "encryption",
  },
  notes: [
    new_default("cipher", "aes-256", "It's stronger, and slower on old processors."),
    rename("verbosity", "output", "It now covers progress bars too."),
    rename("browse", "mount", "Backups are now a real file system."),
    rename("browse_dir", "mount_point", "It follows its feature."),
  ],
}

const v2_2 = Release {
  version: "2.2",
  date: "Apr 2024",
  headline: "Second thoughts",
  notes: [
    rename("ignore", "exclude", "Its patterns never did work like Git's."),
    rename("keyring", "key_file", "It was mistaken for the system's keyring."),
    split("timeout", "Waking a disk takes longer than reading one.", [
      Part { name: "open_wait", about: "How long to wait for a disk to wake" },
      Part { name: "read_wait", about: "How long to wait for a read" },
    ]),
    setting("jitter", "5m", "A random delay before each backup", of: "schedule"),
  ],
}

const v2_3 = Release {
  version: "2.3",
  date: "Sep 2024",
  headline: "Goodbye to tape",
  notes: [
    remove(["tape", "tape_device"], "Pipe `godwit export` to your tape drive instead."),
    rename("workers", "jobs", "It matches the `--jobs` flag."),
    rename("target", "repository", "It was confused with a restore's target."),
    new_default("on_battery", "no", "A laptop now skips backups while it's unplugged."),
  ],
}

const v3_0 = Release {
  version: "3.0",
  date: "Feb 2025",
  headline: "A new index",
  stopover: Stopover {
    command: "godwit index convert",
    why: "Only 3.0 can convert the old index of your backups. No later release can read it.",
  },
  notes: [
    rename("schedule", "timer", "It now uses the system's timers."),
    new_default("keep_days", "30", "Older backups are deleted at the next run."),
    new_default("verify", "weekly", "Damage is found sooner, at the cost of more reading."),
  ],
}

const v3_1 = Release {
  version: "3.1",
  date: "Jul 2025",
  headline: "Alerts reach your chat",
  notes: [
    Note { change: :fork(alerts_fork), why: "Godwit used to guess from the address." },
    rename("timer", "schedule", "Nobody could find it in the manual."),
    rename("source", "paths", "There can be several."),
    new_default("on_battery", "yes", "Some laptops went weeks without a backup."),
    new_default("read_wait", "15s", "A dead disk is noticed sooner, but a slow one may time out."),
  ],
}

const alerts_fork = Fork {
  feature: "alerts",
  question: "How do your alerts reach you?",
  branches: [
    Branch {
      name: "email",
      about: "Get alerts by email",
      takes: [("alert_to", "email_to"), ("alert_on", "email_on")],
    },
    Branch {
      name: "chat",
      about: "Get alerts in a chat room",
      takes: [("alert_to", "chat_room"), ("alert_on", "chat_on")],
    },
  ],
}

const v3_2 = Release {
  version: "3.2",
  date: "Dec 2025",
  headline: "Cold storage",
  notes: [
    Note { change: :fork(bucket_fork), why: "An archive takes hours to read from." },
    rename("compression", "codec", "It's shorter."),
    remove(["jitter"], "The system's timers add their own delay."),
    new_default("jobs", "auto", "Godwit now uses every core."),
  ],
}

const bucket_fork = Fork {
  feature: "bucket",
  question: "What kind of bucket is it?",
  branches: [
    Branch {
      name: "cloud",
      about: "Copy backups to an ordinary bucket",
      takes: [("bucket_url", "cloud_url"), ("retries", "retries"), ("part_size", "part_size")],
    },
    Branch {
      name: "archive",
      about: "Copy backups to slow, cheap storage",
      takes: [("bucket_url", "archive_url"), ("part_size", "pack_size")],
    },
  ],
}

const v4_0 = Release {
  version: "4.0",
  date: "May 2026",
  headline: "Shorter logs",
  stopover: Stopover {
    command: "godwit archive relabel",
    why: "Only 4.0 can relabel what's in cold storage. No later release can find it otherwise.",
    feature: "archive",
  },
  notes: [
    split("keep_days", "Logs needn't last as long as backups.", [
      Part { name: "keep_files", about: "How many days old backups are kept" },
      Part { name: "keep_logs", about: "How many days their logs are kept" },
    ]),
    rename("codec", "compression", "People thought that it was about video."),
    remove(["cipher"], "New backups always use aes-256."),
    new_default("ssh_retries", "10", "Home servers often take a while to wake."),
    new_default("chat_on", "every run", "The room now hears about successes too."),
  ],
}

const v4_1 = Release {
  version: "4.1",
  date: "Nov 2026",
  headline: "Tidying up",
  notes: [
    rename("paths", "source", "Too many scripts still used the old name."),
    new_default("keep_logs", "14", "Older logs are deleted at the next run."),
    new_default("verify", "never", "Reading everything back ran up cloud bills."),
    setting("io_limit", "none", "The most that's read in a second"),
  ],
}

pub fn position_of(version: Str) -> Size {
  releases.find_where(it => it.version == version) else panic("there's no such release")
}

fn feature(name: Str, about: Str) -> Note {
  Note { change: :new_feature(Feature { name, about }), why: "{about}." }
}

fn setting(name: Str, default: Str, about: Str, of: Text? = none) -> Note {
  Note { change: :new_setting(Setting { name, about, default, feature: of }), why: "{about}." }
}

fn rename(from: Str, to: Str, why: Str) -> Note { Note { change: :rename(from, to), why } }

fn split(from: Str, why: Str, parts: [Part]) -> Note { Note { change: :split(from, parts), why } }

fn remove(names: [Text], why: Str) -> Note { Note { change: :remove(names), why } }

fn new_default(name: Str, value: Str, why: Str) -> Note {
  Note { change: :new_default(name, value), why }
}
