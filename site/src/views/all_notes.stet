// Every change note on the way, with what became of it.
import fields
import extra/data_table
import ../rules/verdicts { Verdict, describe }
import ../session
import ./parts { Prose }

// A release can have the same note twice, and sorts by its `position`, whatever it's called. That's
// text, since the table would set a number to the right.
pub data NoteRow {
  number: Size,
  position: Text,
  version: Text,
  change: Text,
  why: Text,
  verdict: Verdict,
}

pub NoteRow is fields.Fields

pub view AllNotes() {
  var only: Verdict? = none

  live all_rows = List.filled_by(session.judged.size, number => {
    (dated, verdict) = (session.judged[number].dated, session.judged[number].verdict)
    NoteRow {
      number,
      position: dated.at.zero_pad(4),
      version: session.version_at(dated.at),
      change: describe(dated.note.change),
      why: dated.note.why,
      verdict,
    }
  })

  live rows = @all_rows.filter(row => @only is none or @only == row.verdict)
  live columns = [
    data_table.column("position", "Release", width: 100, cell_class: "card-top wrap"),
    data_table.column("change", "Change", sortable: false, cell_class: "wrap"),
    data_table.column("why", "Note", sortable: false, cell_class: "wrap"),
    data_table.column("verdict", "For you", width: 190, cell_class: "card-top"),
  ]
  live table = data_table.table(@rows, row => "{row.number}", @columns, is_paged: false)

  <section class="stack all-notes no-print">
    <h2>"What became of every note"</h2>
    <div class="row" role="group" aria-label="Show only">
      <button class="small" aria-pressed={@only is none} on.click={@only = none}>
        "All: {@all_rows.size}"
      </button>
      for verdict in Verdict.all {
        count = @all_rows.count(row => row.verdict == verdict)
        <button class="small" aria-pressed={@only == verdict} on.click={@only = verdict}>
          "{verdict.label}: {count}"
        </button>
      }
    </div>
    <data_table.Table
      table={@table}
      label="Change notes"
      empty="No note is of that kind."
      class="notes"
    >
      view cell(row, field) {
        match field {
          "change" => <span class="change"><Prose text={row.change}/></span>
          "why" => <span class="muted"><Prose text={row.why}/></span>
          "verdict" => <span class="verdict {row.verdict.name}">{row.verdict.label}</span>
          else => <b>{row.version}</b>
        }
      }
    </data_table.Table>
  </section>
}
