// The help beside the history field, on how a history is written.
import ../rules/entries { Keyword, feature_setting_form, feature_stopover_form }
import ./parts { Prose }

const form_rules: List<Text> = [
  "`product` and `file` come first, once each. Releases go oldest first, and their notes apply in "
    + "order. Branches follow their fork, and `takes` is optional.",
  "The texts after `|` are optional too. Backticks mark code. A `|` is just a character between "
    + "them, or between double quotes in a default or a command. Indentation, blank lines and lines "
    + "that begin with `#` mean nothing.",
  "A name has letters, digits, `_`, `-` and `.`, and features and settings share one set of names. "
    + "A freed name may be used again, and a split or fork may keep an old one.",
  "A stopover is a release that can't be skipped. It names its feature as its release leaves it.",
  "`withdrawn` goes under a release that you've taken down. Nobody is told to install it, but its "
    + "notes still apply. Anyone who would have to stop over at it gets no guide.",
]

pub view HistoryForm() {
  <div class="stack form">
    <h3>"One entry a line"</h3>
    <ul>
      for keyword in Keyword.all {
        <li>{keyword.form}</li>
        if keyword == :setting { <li>{feature_setting_form}</li> }
        if keyword == :stopover { <li>{feature_stopover_form}</li> }
      }
    </ul>
    for rule in form_rules { <p class="muted"><Prose text={rule}/></p> }
  </div>
}
