// Which stage of the interview is showing. It's kept in the address, so that Back works.
import router
import ./rules/saves
import ./session

pub table Stage | label: Str {
  releases      | "Releases"
  setup         | "Your setup"
  questions     | "Follow-ups"
  guide         | "Your guide"
}

live asked_for = Stage.from_name(router.fragment()) else :releases

// She can't go past a stage that isn't finished, even by its address.
pub live furthest: Stage = if not session.file_problems.is_empty() {
  :setup
} else if not session.is_all_answered {
  :questions
} else {
  :guide
}

pub live stage = if Int(@asked_for) <= Int(@furthest) { @asked_for } else { @furthest }

// If the address stayed ahead of her, finishing the stage would whisk her on in the middle of
// typing.
task correct_address {
  restart on @asked_for, @stage

  if @stage != @asked_for { router.replace("#{@stage.name}") }
}

// She's taken to what she now has to mend in an older save, even if the address names no stage.
task reopen_at_setup {
  if saves.must_reopen_at_setup(session.file) and router.fragment().is_empty() {
    router.replace("#setup")
  }
}

pub fn go(to: Stage) {
  router.push("#{to.name}")
  Window.focus("title")
}
