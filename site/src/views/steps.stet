// The guide's instructions, numbered straight through its chapters.
import icons { Icon }
import extra/code_view
import ../rules/guide { Leg }
import ../rules/lines
import ../rules/phrases { in_words }
import ../rules/wording { Chapter, Instruction, temporary_mark }
import ../session
import ./parts { Prose, Warnings }

pub view Steps() {
  live ids = session.chapters.flat_map(chapter => chapter.instructions.map(it => chapter.id_of(it)))
  live done_count = @ids.count(id => session.done.has(id))

  <div id="steps" class="stack">
    for i, chapter in session.chapters {
      <ChapterCard
        chapter={chapter}
        first_number={1 + session.chapters[..i].sum(it => it.instructions.size)}
      />
    }
    <p class="progress" role="status">
      <progress aria-label="Steps done" max={@ids.size} value={@done_count}></progress>
      if @done_count == @ids.size {
        "All done. Welcome to {session.version_at(session.want)}!"
      } else {
        "{@done_count} of {@ids.size} done"
      }
    </p>
  </div>
}

view ChapterCard(chapter: Chapter, first_number: Int) {
  <section class="card chapter" class.stopover={chapter.is_stopover}>
    <h2>
      <Icon name={if chapter.is_stopover { icons.map_pin } else { icons.flag }}/>{chapter.title}
    </h2>
    <ol start={first_number}>
      for i, instruction in chapter.instructions {
        <Step chapter={chapter} instruction={instruction} number={first_number + i}/>
      }
    </ol>
    for remark in chapter.remarks {
      <p class="remark"><b>"Nothing to do: "</b><Prose text={remark}/></p>
    }
    if chapter.is_stopover { <StopoverFile leg={chapter.leg}/> }
  </section>
}

// On the screen she opens it if she wants it. On paper it's always there.
view StopoverFile(leg: Leg) {
  var is_open = false

  live title = "Your whole file at {session.version_at(leg.to)}"
  live text = lines.print(leg.after)

  <footer>
    <div class="stack no-print">
      <button class="link" aria-expanded={@is_open} on.click={@is_open = not @is_open}>
        {@title}
      </button>
      if @is_open {
        <code_view.Code text={@text} title={session.product.file_name} language="ini"/>
      }
    </div>
    <div class="print-only">
      <b>{@title}</b>
      if @text.is_blank() { " is empty." } else { <pre>{@text}</pre> }
    </div>
  </footer>
}

view Step(chapter: Chapter, instruction: Instruction, number: Int) {
  live is_done = session.done.has(chapter.id_of(instruction))

  <li class.done={@is_done} class.review={instruction.task is :review(_, _)}>
    <button
      class="plain tick"
      aria-label="Step {number} is done"
      aria-pressed={@is_done}
      on.click={session.mark_done(chapter.id_of(instruction), not @is_done)}
    >
      if @is_done { <Icon name={icons.check}/> } else { {number} }
    </button>
    <div class="body">
      <h3><Prose text={instruction.title}/></h3>
      <p class="reason">
        for i, passage in instruction.reason.passages key i { <Prose text={passage}/> " " }
        if not instruction.sources.is_empty() {
          <small>"From {in_words(instruction.sources)}"</small>
        }
      </p>
      <Warnings sentences={instruction.warnings}/>
      match instruction.task {
        :change(true) => <span class="badge warning">{temporary_mark}</span>
        :review(default, is_kept) => <label>
          <input
            type="checkbox"
            role="switch"
            aria-label="Keep {default.now.name} at {default.was.default}"
            checked={is_kept}
            on.change={session.keep(default.switch_at(chapter.leg.to), checked)}
          />
          <span>
            "Keep it at " <code>{default.was.default}</code> if is_kept { ", by adding this line" }
          </span>
        </label>
        else => {}
      }
      if instruction.removed.size + instruction.added.size > 0 {
        <div class="lines">
          for i, line in instruction.removed key i { <del>{line}</del> }
          for i, line in instruction.added key i { <ins>{line}</ins> }
        </div>
      }
    </div>
  </li>
}
