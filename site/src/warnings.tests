import test_tabs { BrowserTab, css }
import ./helpers { new_file, open_guide }

with test_tabs

const bucket = "Copy backups to a cloud bucket"
const ssh = "Copy backups to your own server"

const on_steps = css(".chapter .alert")
const beside_file = css(".new-file .alert")

fn warned_steps(tab: BrowserTab) -> List<Text> { tab.texts(css(".chapter li:has(.alert) h3")) }

test "she's warned when her value goes to both branches, on the page, in Markdown and on paper" {
  file = "use remote\nremote_url = s3://vault\npart_size = 16MB"
  tab = open_guide("1.2", "2.0", file, answers: [bucket, ssh])
  expect tab.count(css(".chapter li")) == 5
  expect new_file(tab)
    == "use bucket\nuse ssh\nbucket_url = s3://vault\nssh_host = s3://vault\npart_size = 16MB\n"
  expect warned_steps(tab) == ["Split remote_url into bucket_url and ssh_host"]

  tab.click("Copy as Markdown")
  warning = "Check `bucket_url` and `ssh_host`: each has the value of your `remote_url`."
  expect (tab.copied() else "").contains(warning)

  for is_printing in [false, true] {
    tab.set_printing(is_printing)
    expect tab.texts(on_steps) == [warning.replace("`", "")]
    expect tab.texts(beside_file) == [warning.replace("`", "")]
  }
}
