import ./godwit { position_of, product }
import ./helpers { whole_guide }
import ./lines

const v2_1 = position_of("2.1")
const v2_3 = position_of("2.3")

fn from_the_first(text: Str, want: Size, chosen: [Text] = []) -> List<Instruction> {
  chapters = whole_guide(product, lines.parse(text), 0, want, chosen: chosen).chapters
  chapters.flat_map(it => it.instructions)
}

fn changes(text: Str, chosen: [Text] = []) -> List<Instruction> {
  from_the_first(text, v2_3, chosen).filter(it => it.task is :change(_))
}

test "a step shows her own line, and the releases that it stands for" {
  expect changes("threads=8 # fast") == [
    Instruction {
      title: "Rename `threads` to `jobs`",
      task: :change(false),
      reason: Reason("It matches the `--jobs` flag."),
      sources: ["2.0", "2.3"],
      removed: ["threads=8 # fast"],
      added: ["jobs=8 # fast"],
    },
  ]
}

test "each kind of step has its own verb" {
  text = "log = a\noutput = b\nuse tape\nuse remote\nretries = 1"
  expect changes(text, ["bucket", "ssh"]).map(it => it.title) == [
    "Remove `tape`",
    "Split `remote` into `bucket` and `ssh`",
    "Copy `retries` to `ssh_retries`",
    "Swap `log` and `output`",
  ]
}

test "a rename that only a stopover needs is marked as temporary" {
  expect changes("use encryption\nkey_file = k").map(it => it.task)
    == [:change(true), :change(false)]
}

test "a release's command is given even when it's her last, but only if she needs it" {
  expect from_the_first("use encryption", v2_1).last()?.title == "Run `godwit keys rewrap`"
  expect from_the_first("", v2_1).all(it => it.task != :run)
}
