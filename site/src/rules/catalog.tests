import ./edits
import ./history { Branch }
import ./lines

const mail = Catalog {
  features: [Feature { name: "mail", about: "" }],
  settings: [
    Setting { name: "host", about: "", default: "here", feature: "mail" },
    Setting { name: "folder", about: "", default: "inbox", feature: "mail" },
  ],
}

const mail_forks = Change.fork(Fork {
  feature: "mail",
  question: "Which?",
  branches: [
    Branch { name: "pop", about: "", takes: [("host", "pop_host")] },
    Branch { name: "imap", about: "", takes: [("host", "imap_host"), ("folder", "folder")] },
  ],
})

fn mail_after(changes: [Change]) -> List<Text> {
  var catalog = copy mail
  for change in changes { catalog.apply(change) }
  settings = catalog.settings.map(it => "{it.feature else ""}.{it.name}={it.default}")
  catalog.features.map(it => it.name) + settings
}

test "a renamed feature keeps its settings" {
  expect mail_after([:rename("mail", "post")]) == ["post", "post.host=here", "post.folder=inbox"]
}

test "the parts of a split start with the same default, and can then differ" {
  parts: List<Part> = [Part { name: "a", about: "" }, Part { name: "b", about: "" }]
  expect mail_after([:split("host", parts), :new_default("b", "there"), :remove(["folder"])])
    == ["mail", "mail.a=here", "mail.b=there"]
}

test "a fork gives each branch the settings that it takes" {
  expect mail_after([mail_forks])
    == ["pop", "imap", "pop.pop_host=here", "imap.imap_host=here", "imap.folder=inbox"]
}

fn forked_file(chosen: [Text]) -> Text {
  file = lines.parse("use mail\nhost = h\nfolder = f")
  lines.print(edits.apply(file, [mail_forks.as_edit(chosen)]))
}

test "a fork rewrites a file for just the branches that were chosen" {
  expect forked_file(["pop"]) == "use pop\npop_host = h\n"
  expect forked_file(["imap"]) == "use imap\nimap_host = h\nfolder = f\n"
  expect forked_file(["imap", "pop"])
    == "use pop\nuse imap\npop_host = h\nimap_host = h\nfolder = f\n"
}
