# A made-up backup tool that has changed its mind a lot.
product Godwit
file godwit.conf

release 1.0 | The first release | Mar 2022
  setting source = ~ | The folders to back up
  setting target = /var/backups | Where backups are stored
  setting exclude = nothing | Files to leave out
  setting keep_days = 90 | How long old backups are kept
  setting compression = gzip | How backups are packed
  setting follow_links = no | Whether to follow symbolic links
  setting threads = 2 | How many files are read at once
  setting timeout = 60s | How long to wait for a slow disk
  setting log = info | How much detail is logged
  setting output = stderr | Where the log is written
  feature schedule | Back up on a timetable
  setting interval of schedule = 24h | The time between backups
  setting on_battery of schedule = yes | Whether to run while unplugged
  feature encryption | Lock backups with a key
  setting key_file of encryption = ~/.godwit.key | Where the key is kept
  setting cipher of encryption = aes-128 | The cipher for new backups
  feature remote | Keep a second copy elsewhere
  setting remote_url of remote = ask | Where the copy goes
  setting retries of remote = 3 | How often a failed upload is retried
  setting part_size of remote = 8MB | The size of each uploaded piece
  feature alerts | Hear when a backup fails
  setting alert_to of alerts = root | Who is told
  setting alert_on of alerts = failure | What they're told about
  feature tape | Write backups to a tape drive
  setting tape_device of tape = nst0 | The drive to use

release 1.1 | Browse your backups | Aug 2022
  feature browse | Open old backups as folders
  setting browse_dir of browse = ~/Backups | Where those folders appear
  rename exclude to ignore | It matches the word that Git uses.
  rename log to verbosity | People kept putting a file name in it.
  default threads = 4 | Backups finish sooner, but work the disk harder.

release 1.2 | Verified backups | Jan 2023
  setting verify = never | How often backups are read back
  rename output to log | It's the name that people expected.
  rename interval to every | It reads more like a sentence.
  default follow_links = yes | Linked folders are now backed up too.

release 2.0 | Buckets and servers | Jun 2023
  fork remote | Where does your second copy go? | One driver couldn't serve both well.
    branch bucket takes remote_url as bucket_url, retries as retries, part_size as part_size | Copy backups to a cloud bucket
    branch ssh takes remote_url as ssh_host, retries as ssh_retries | Copy backups to your own server
  rename threads to workers | They're separate processes now.
  rename key_file to keyring | It can hold several keys.
  default compression = zstd | It's faster, but Godwit 1 can't read it.
  default follow_links = no | A loop of links could fill the disk.

release 2.1 | Stronger keys | Nov 2023
  stopover for encryption: godwit keys rewrap | Only 2.1 can convert an old encryption key. No later release can open one.
  default cipher = aes-256 | It's stronger, and slower on old processors.
  rename verbosity to output | It now covers progress bars too.
  rename browse to mount | Backups are now a real file system.
  rename browse_dir to mount_point | It follows its feature.

release 2.2 | Second thoughts | Apr 2024
  rename ignore to exclude | Its patterns never did work like Git's.
  rename keyring to key_file | It was mistaken for the system's keyring.
  split timeout into open_wait, read_wait | Waking a disk takes longer than reading one. | How long to wait for a disk to wake | How long to wait for a read
  setting jitter of schedule = 5m | A random delay before each backup

release 2.3 | Goodbye to tape | Sep 2024
  remove tape, tape_device | Pipe `godwit export` to your tape drive instead.
  rename workers to jobs | It matches the `--jobs` flag.
  rename target to repository | It was confused with a restore's target.
  default on_battery = no | A laptop now skips backups while it's unplugged.

release 3.0 | A new index | Feb 2025
  stopover godwit index convert | Only 3.0 can convert the old index of your backups. No later release can read it.
  rename schedule to timer | It now uses the system's timers.
  default keep_days = 30 | Older backups are deleted at the next run.
  default verify = weekly | Damage is found sooner, at the cost of more reading.

release 3.1 | Alerts reach your chat | Jul 2025
  fork alerts | How do your alerts reach you? | Godwit used to guess from the address.
    branch email takes alert_to as email_to, alert_on as email_on | Get alerts by email
    branch chat takes alert_to as chat_room, alert_on as chat_on | Get alerts in a chat room
  rename timer to schedule | Nobody could find it in the manual.
  rename source to paths | There can be several.
  default on_battery = yes | Some laptops went weeks without a backup.
  default read_wait = 15s | A dead disk is noticed sooner, but a slow one may time out.

release 3.2 | Cold storage | Dec 2025
  fork bucket | What kind of bucket is it? | An archive takes hours to read from.
    branch cloud takes bucket_url as cloud_url, retries as retries, part_size as part_size | Copy backups to an ordinary bucket
    branch archive takes bucket_url as archive_url, part_size as pack_size | Copy backups to slow, cheap storage
  rename compression to codec | It's shorter.
  remove jitter | The system's timers add their own delay.
  default jobs = auto | Godwit now uses every core.

release 4.0 | Shorter logs | May 2026
  stopover for archive: godwit archive relabel | Only 4.0 can relabel what's in cold storage. No later release can find it otherwise.
  split keep_days into keep_files, keep_logs | Logs needn't last as long as backups. | How many days old backups are kept | How many days their logs are kept
  rename codec to compression | People thought that it was about video.
  remove cipher | New backups always use aes-256.
  default ssh_retries = 10 | Home servers often take a while to wake.
  default chat_on = every run | The room now hears about successes too.

release 4.1 | Tidying up | Nov 2026
  rename paths to source | Too many scripts still used the old name.
  default keep_logs = 14 | Older logs are deleted at the next run.
  default verify = never | Reading everything back ran up cloud bills.
  setting io_limit = none | The most that's read in a second
