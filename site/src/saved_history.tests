// The history is saved with the interview.
import json
import test_tabs { BrowserTab, css, open_blank_tab, open_tab }
import ./helpers { new_file, open_guide }
import ./rules/catalog { Catalog }
import ./rules/history { every_branch }
import ./rules/interview { Interview, Span }
import ./rules/made_up { made_up_text }
import ./rules/reading
import ./rules/samples { heron, tern_header }

with test_tabs

const under_heron = Interview { history: heron, span: Span { have: 0, want: 2 }, text: "port = 1" }

test "an interview from before there were other histories opens on Godwit's guide" {
  saved = `{"span":{"have":6,"want":7},"text":"jobs = 1\n","chosen":[],`
    + `"kept":[[7,"keep_days"],[8,"keep_days"],[9,"keep_days"],[10,"keep_files"],[10,"keep_logs"]],`
    + `"done":["7 Install Godwit 3.0 ","7 Run `
    + "`godwit index convert` \"]}"
  tab = open_blank_tab()
  tab.store(:local, "interview", saved)
  tab.visit("/#guide")
  expect tab.texts(css(".done h3")) == ["Install Godwit 3.0", "Run godwit index convert"]
  expect tab.is_checked("Keep keep_days at 90")
  expect new_file(tab) == "jobs = 1\nkeep_days = 90\n"
}

test "Start over keeps her history" {
  tab = open_blank_tab()
  tab.store(:local, "interview", json.encode(under_heron))
  tab.visit("/")
  tab.click("Start over")
  tab.click("Discard")
  expect tab.stored(:local, "interview") == json.encode(Interview { ..under_heron, text: "" })
  expect tab.texts(css(".on-route b")) == ["1.0", "2.0", "3.0"]
  expect tab.title() == "Your own Heron upgrade guide" and tab.count(css(".example")) == 0
}

test "a tab that hasn't heard of another's history does nothing to that one's interview" {
  set_time_limit(120s)
  tab = open_tab("/")
  tab.click("A photo studio")
  (stage, control) = each(
    ("Releases", "I want 4.0"),
    ("Releases", "I have 3.0"),
    ("Releases", "Mina's laptop"),
    ("Releases", "Start over"),
    ("Your setup", "Use alerts"),
    ("Follow-ups", "Get alerts by email"),
    ("Your guide", "Step 1 is done"),
    ("Your guide", "Keep keep_days at 90"),
  )
  tab.click(stage)
  tab.store(:local, "interview", json.encode(under_heron), is_heard: false)
  tab.click(control)
  expect tab.stored(:local, "interview") == json.encode(under_heron)
  expect tab.title() == "Your own Heron upgrade guide"
}

test "nor does a question that was open when the history changed" {
  tab = open_tab("/#guide")
  tab.click("Step 1 is done")
  tab.click("Releases")
  tab.click(each("I have 3.0", "Start over", "Mina's laptop"))
  tab.store(:local, "interview", json.encode(under_heron))
  tab.click("Discard")
  expect tab.stored(:local, "interview") == json.encode(under_heron)
}

test "a made-up history's stages can all be drawn" {
  set_time_limit(120s)
  tab = open_blank_tab()
  for _ in 0..6 {
    text = made_up_text()
    product = reading.read(text)
    file = Catalog.after(product.releases[..1]).features.map(it => "use {it.name}\n").join("")
    reader = Interview {
      ..Interview.blank(text, product),
      text: file,
      chosen: every_branch(product.releases),
    }

    tab.store(:local, "interview", json.encode(reader))
    tab.visit("/")
    for stage in ["Your setup", "Follow-ups", "Your guide"] { tab.click(stage) }
    expect tab.texts(css(".chapter h2")).last() == "Arrive at {product.releases.size - 1}"
  }
}

const with_a_choice = `{"span":{"have":6,"want":8},"text":"","chosen":[],`
  + `"choices":[{"switch":{"at":7,"name":"keep_days","value":"90"},"stops":[7,8]}],`
  + `"done":["7 Install Godwit 3.0 "]}`

test "a choice and a tick are saved in the form that people already have" {
  tab = open_guide("2.3", "3.1", "")
  tab.click("Keep keep_days at 90")
  tab.click("Step 1 is done")
  expect tab.stored(:local, "interview") == with_a_choice
}

test "a save in that form opens with its choice and its tick" {
  tab = open_blank_tab()
  tab.store(:local, "interview", with_a_choice)
  tab.visit("/#guide")
  expect tab.is_checked("Keep keep_days at 90")
  expect tab.texts(css(".progress")) == ["1 of 6 done"]
  expect new_file(tab) == "keep_days = 90\n"
}

test "an older save's history still gives her guide, though it's refused if she loads it again" {
  text = tern_header + """
    release 1.0
    setting root = "C:\\" | The "root"
    release 2.0
    default root = x
    """
  saved = `{"span":{"have":0,"want":1},"kept":[[1,"root"]],"history":` + json.quote(text) + "}"
  tab = open_blank_tab()
  tab.store(:local, "interview", saved)
  tab.visit("/#guide")
  steps = tab.texts(css(".chapter"))
  expect new_file(tab, name: "tern.conf") == `root = "C:\"` + "\n"

  for label in ["Releases", "Paste or edit a history", "Load this history"] { tab.click(label) }
  expect tab.has_text(css(".editor [role=alert]"), `Line 4: A stray " makes it unclear`)
  tab.click("Your guide")
  expect tab.texts(css(".chapter")) == steps
  expect new_file(tab, name: "tern.conf") == `root = "C:\"` + "\n"
}
