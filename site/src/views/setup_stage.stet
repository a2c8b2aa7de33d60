// The second question: which features and settings she uses. She can tick them, or paste her file.
import extra/code_view { CodeField, Mark }
import ../rules/history { Feature, Setting }
import ../rules/lines
import ../rules/problems { Problem }
import ../rules/removed_lines { RemovedLine }
import ../session
import ./parts { Described, Intro, NextButton, Prose, TabHint }

const max_problems_shown = 3

pub view SetupStage() {
  // The lines that the checklist has taken out. They're kept here, since a field goes with its
  // feature.
  var removed: List<RemovedLine> = []

  live general = session.installed.settings_of(none)

  <Intro title="What do you use in {session.version_at(session.have)}?">
    "Tick your features and fill in what you've set, or paste your file. "
    "A blank setting relies on its default, and we'll tell you if that changes."
  </Intro>
  <div class="with-file">
    <div class="stack">
      if not session.installed.features.is_empty() { <h2>"Features"</h2> }
      for feature in session.installed.features {
        <FeatureCard feature={feature} removed={edit @removed}/>
      }
      <h2>"General settings"</h2>
      if @general.is_empty() {
        <p class="muted">"This release has none."</p>
      } else {
        <div class="card group">
          for setting in @general {
            <SettingField setting={setting} removed={edit @removed}/>
          }
        </div>
      }
    </div>
    <aside class="stack">
      <h2>"Your {session.product.file_name}"</h2>
      <FileField/>
      <Problems/>
      <NextButton to={:questions}>"Next: follow-ups"</NextButton>
    </aside>
  </div>
}

view FeatureCard(feature: Feature, edit removed: List<RemovedLine>) {
  // Unticking a feature takes its lines out of the file, and ticking it again brings them back.
  var unticked: List<Text> = []

  live settings = session.installed.settings_of(feature.name)
  live is_used = lines.mentions(session.file, feature.name)

  fn turn_on() {
    @removed = session.set_aside(@removed, @unticked, is_out: false)
    @unticked = []
    session.use_feature(feature.name)
  }

  fn turn_off() {
    names = @settings.map(it => it.name) + [feature.name]
    @unticked = names.filter(name => lines.mentions(session.file, name))
    @removed = session.set_aside(@removed, @unticked, is_out: true)
  }

  <div class="card group" class.used={@is_used}>
    <label class="feature">
      <input
        type="checkbox"
        aria-label="Use {feature.name}"
        checked={@is_used}
        on.change={if checked { turn_on() } else { turn_off() }}
      />
      <Described name={feature.name} about={feature.about}/>
    </label>
    if @is_used {
      for setting in @settings {
        <SettingField setting={setting} removed={edit @removed}/>
      }
    }
  </div>
}

view SettingField(setting: Setting, edit removed: List<RemovedLine>) {
  // The file holds a trimmed value, so the field keeps its own text while she's typing.
  var typed: Text? = none

  live meaning = session.file.first_where(line => line.name == setting.name)?.meaning()
  live written = if @meaning is some(:setting(text) | :value_or_comment(text)) { text } else { "" }

  // A blank field takes its line out of the file. It comes back, with its comment, if she types on.
  fn write(text: Str) {
    @typed = text
    @removed = session.set_aside(@removed, [setting.name], is_out: text.is_blank())
    if not text.is_blank() { session.set_value(setting.name, text) }
  }

  <label class="setting">
    <span><code>{setting.name}</code> <small><Prose text={setting.about}/></small></span>
    <input
      aria-label={setting.name}
      placeholder="default: {setting.default}"
      autocomplete="off"
      autocapitalize="off"
      spellcheck="false"
      value={@typed else @written}
      on.input={write(value)}
      on.blur={@typed = none}
    />
  </label>
}

view FileField() {
  var draft = session.text

  live placeholder = if session.history is none {
    "# Paste your file here, such as:\nuse encryption\nfollow_links = yes"
  } else {
    "# Paste your {session.product.file_name} here."
  }

  live marks = session.file_problems.map(it => Mark {
    line: it.at + 1,
    start: 0,
    end: session.file[it.at].text().size,
  })

  // A CodeField edits a var, so these two keep that var and the saved file the same.
  task save_draft {
    restart on @draft

    if @draft != session.text { session.set_text(@draft) }
  }

  task follow_file {
    restart on session.text

    @draft = session.text
  }

  <CodeField
    aria-label="Your settings file"
    aria-describedby="file-hint"
    language="ini"
    placeholder={@placeholder}
    marks={@marks}
    value={edit @draft}
  />
  <TabHint id="file-hint"/>
}

view Problems() {
  live hidden_count = session.file_problems.size - max_problems_shown

  <div class="stack" role="status" tabindex="-1">
    for i, problem in session.file_problems if i < max_problems_shown {
      <ProblemRow problem={problem}/>
    }
    if @hidden_count > 0 { <p class="muted">"And {@hidden_count} more after those."</p> }
  </div>
}

view ProblemRow(problem: Problem) {
  <div class="problem">
    <p><b>"Line {problem.at + 1}: "</b><Prose text={problem.message}/></p>
    <div class="stack">
      for i, fix in problem.fixes key i {
        <button class="small" on.click={session.mend(problem, fix)}>
          match fix {
            :remove_line => "Remove it"
            :rename(_) => "Rename it"
            :turn_on(_) => "Turn it on"
            :quote(_) => "Put it in quotes"
          }
        </button>
      }
    </div>
  </div>
}
