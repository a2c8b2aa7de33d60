// Her settings, rewritten for the release that she wants.
import browser
import icons { Icon }
import extra/code_view
import extra/diff_view
import widgets/tabs
import ../rules/lines
import ../session
import ./parts { Warnings }

table Showing | label: Str {
  whole       | "New file"
  changes     | "What changed"
}

pub view NewFile() {
  var showing = Showing.whole

  <aside class="stack new-file">
    <h2>"Your settings for {session.version_at(session.want)}"</h2>
    if session.new_text.is_blank() {
      <p class="muted">
        "Your file will be empty, so {session.product.name} will use its defaults."
      </p>
    } else {
      if session.legs.size > 1 {
        <p class="muted">"Use this once you arrive. Each stopover has its own file."</p>
      }
      <Warnings sentences={session.new_file_warnings}/>
      <tabs.Tabs
        id="file"
        class="no-print"
        aria-label="Your settings"
        items={Showing.all}
        selected={@showing}
        on.select={@showing = value}
      >
        view label(tab) { {tab.label} }
      </tabs.Tabs>
      <tabs.Panel id="file" class="no-print">
        match @showing {
          :whole => <code_view.Code
            text={session.new_text}
            title={session.product.file_name}
            language="ini"
            wrap={true}
          />
          :changes => <diff_view.Diff
            path={session.product.file_name}
            before={lines.print(session.file)}
            after={session.new_text}
            layout={:inline}
          />
        }
      </tabs.Panel>
      // A code_view that's unseen on the screen would leave most of a long file blank.
      <div class="print-only"><b>{session.product.file_name}</b><pre>{session.new_text}</pre></div>
      <button
        class="primary no-print"
        on.click={Files.download(File([session.new_text], session.product.file_name))}
      >
        <Icon name={icons.download}/>"Download {session.product.file_name}"
      </button>
    }
  </aside>
}
