// Which stage of the interview is showing. It's kept in the address, so that Back works.
import router

pub table Stage | label: Str {
  releases      | "Releases"
  setup         | "Your setup"
}

pub live stage = Stage.from_name(router.fragment()) else :releases

pub fn go(to: Stage) {
  router.push("#{to.name}")
  Window.focus("title")
}
