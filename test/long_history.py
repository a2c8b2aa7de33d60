#!/usr/bin/env python3
"""Times the built site on long histories, in Chromium, and checks that its map's labels are apart.

A page test has a simulated clock, so it can't do this."""
import json, random, sys

import chromium


def long_history(releases, settings, notes, stop_every, reason_size=0):
    """Names have 30 characters, and a setting often changes twice in one release.

    With a reason_size, every release but the first and the last is withdrawn."""
    rng, made = random.Random(1), iter(range(10**6))
    fresh = lambda: f"setting_{next(made)}_".ljust(30, "w")
    names = [fresh() for _ in range(settings)]
    rows = ["product Egret", "file egret.conf", "release 1.0"]
    rows += [f"setting {name} = 0 | What it does" for name in names]
    file = "".join(f"{name} = mine\n" for name in names[::2])
    changes, at = notes - settings, 0
    for release in range(1, releases):
        rows.append(f"release {release + 1}.0 | A headline | A date")
        if reason_size and release < releases - 1:
            rows.append("withdrawn | " + ("It can lose data. " * reason_size)[:reason_size])
        if release % stop_every == 0:
            rows.append(f"stopover egret migrate {release} | It has to be run.")
        for _ in range(changes * release // (releases - 1) - changes * (release - 1) // (releases - 1)):
            if rng.random() < 0.8:
                at = rng.randrange(settings)
            if rng.random() < 0.5:
                rows.append(f"default {names[at]} = {rng.randrange(3)} | It's better.")
            else:
                old, names[at] = names[at], fresh()
                rows.append(f"rename {old} to {names[at]} | It's clearer.")
    return "\n".join(rows), file


# Gives the milliseconds from each thing that she does until its result has been painted.
INTERVIEW = """async (history, file) => {
  const find = selector => document.querySelector(selector), times = {}
  const painted = () => new Promise(done => requestAnimationFrame(() => setTimeout(done)))
  const click = label => [...document.querySelectorAll("button")]
    .find(it => (it.ariaLabel ?? it.textContent) == label).click()
  const fill = (selector, text) => {
    find(selector).value = text
    find(selector).dispatchEvent(new InputEvent("input", { bubbles: true }))
  }
  const time = async (name, act, result) => {
    const start = performance.now()
    act()
    do {
      await painted()
      if (performance.now() > start + 30000) throw new Error(`No ${name}: ${find("[role=alert]")?.textContent}`)
    } while (!find(result))
    times[name] = Math.round(performance.now() - start)
  }

  await time("start", () => {}, ".example")
  await time("editor", () => click("Paste or edit a history"), "#history")
  await time("paste", () => fill("#history", history), "#history")
  await time("load", () => click("Load this history"), ".examples:not(:has(.example))")
  await time("setup", () => click("Your setup"), "textarea")
  await time("file", () => fill("textarea", file), "textarea")
  const keys = []
  for (const key of "abcde") {
    await time("key", () => fill("textarea", file.replace("mine", key)), "textarea")
    keys.push(times.key)
  }
  times.key = keys.sort((a, b) => a - b)[2]
  await time("guide", () => click("Your guide"), ".chapter")
  await time("tick", () => click("Step 1 is done"), "li.done")
  await time("keep", () => find("[role=switch]").click(), ".review ins")

  const labels = [...document.querySelectorAll(".sheet text")]
    .map(it => it.getBoundingClientRect()).filter(it => it.width > 0)
  const overlap = (a, b) => a.left < b.right && b.left < a.right && a.top < b.bottom && b.top < a.bottom
  if (labels.length < 100 || labels.some((a, i) => labels.some((b, j) => j < i && overlap(a, b))))
    throw new Error("The map's labels are missing, or overlap.")
  return times
}"""

# Each history's size, and the milliseconds allowed for a typical keystroke and for anything else.
CASES = [
    (dict(releases=60, settings=300, notes=1000, stop_every=1000), 150, 2000),
    (dict(releases=60, settings=300, notes=1000, stop_every=1), 150, 2000),
    # The largest that's accepted, which only has to stay usable.
    (dict(releases=200, settings=1000, notes=5000, stop_every=1), 1000, 20000),
    (dict(releases=200, settings=1000, notes=5000, stop_every=1000, reason_size=1800), 1000, 20000),
]


def check_speed(browser, address):
    for size, key_limit, limit in CASES:
        browser.open(address)
        times = browser.run(f"({INTERVIEW})(...{json.dumps(long_history(**size))})")
        print(size, times)
        if times["key"] > key_limit or max(times.values()) > limit:
            sys.exit("That's too slow.")


if __name__ == "__main__":
    chromium.visit_site(check_speed)
