import test_tabs { BrowserTab, css }
import ./helpers { markdown_of, new_file, open_guide }

with test_tabs

const bucket = "Copy backups to a cloud bucket"
const ssh = "Copy backups to your own server"
const cloud = "Copy backups to an ordinary bucket"
const archive = "Copy backups to slow, cheap storage"

const on_steps = css(".chapter .alert")
const beside_file = css(".new-file .alert")

fn warned_steps(tab: BrowserTab) -> List<Text> { tab.texts(css(".chapter li:has(.alert) h3")) }

test "she's warned when her value goes to both branches, on the page, in Markdown and on paper" {
  file = "use remote\nremote_url = s3://vault\npart_size = 16MB"
  tab = open_guide("1.2", "2.0", file, answers: [bucket, ssh])
  expect tab.count(css(".chapter li")) == 5
  expect new_file(tab)
    == "use bucket\nuse ssh\nbucket_url = s3://vault\nssh_host = s3://vault\npart_size = 16MB\n"
  expect warned_steps(tab) == ["Split remote_url into bucket_url and ssh_host"]

  warning = "Check `bucket_url` and `ssh_host`: each has the value of your `remote_url`."
  expect markdown_of(tab).contains(warning)

  for is_printing in [false, true] {
    tab.set_printing(is_printing)
    expect tab.texts(on_steps) == [warning.replace("`", "")]
    expect tab.texts(beside_file) == [warning.replace("`", "")]
  }
}

test "a value that forks twice has a warning at each step, and one beside her new file" {
  file = "use remote\nremote_url = s3://vault\ntimeout = 2m"
  tab = open_guide("1.2", "3.2", file, answers: [bucket, ssh, cloud, archive])
  expect tab.is_visible("Split timeout into open_wait and read_wait")
  expect warned_steps(tab) == [
    "Split remote_url into bucket_url and ssh_host",
    "Split bucket_url into cloud_url and archive_url",
  ]
  expect tab.texts(on_steps) == [
    "Check bucket_url and ssh_host: each has the value of your remote_url.",
    "Check cloud_url and archive_url: each has the value of your bucket_url.",
  ]

  tab.click(each("New file", "What changed"))
  expect tab.texts(beside_file)
    == ["Check cloud_url, archive_url and ssh_host: each has the value of your remote_url."]
}

test "a name that one branch keeps is warned of, and a setting that only one takes isn't" {
  file = "use bucket\nretries = 5\npart_size = 16MB"
  tab = open_guide("3.1", "3.2", file, answers: [cloud, archive])
  warning = "Check part_size and pack_size: each has the value of your part_size."
  expect warned_steps(tab) == ["Copy part_size to pack_size"]
  expect tab.texts(on_steps) == [warning] and tab.texts(beside_file) == [warning]
}

test "her new file has no warning for a value that's back to one branch by then" {
  tab = open_guide("1.2", "3.2", "use remote\nretries = 5", answers: [bucket, ssh, archive])
  expect tab.texts(on_steps)
    == ["Check retries and ssh_retries: each has the value of your retries."]
  expect tab.count(beside_file) == 0
}
