// The follow-ups: which way she goes wherever one of her features forked.
import icons { Icon }
import ../rules/questions { Question }
import ../session
import ./parts { Described, Intro, NextButton, Prose }

pub view QuestionsStage() {
  <div class="questions">
    if session.follow_ups.is_empty() {
      <Intro title="Nothing more to ask">"None of your features forks on the way."</Intro>
    } else {
      <Intro title="Which way at the fork?">
        "We can follow most changes by ourselves. But where a feature became "
        if session.follow_ups.all(it => it.fork.branches.size == 2) {
          "two, only you know which you need. Tick one or both."
        } else {
          "several, only you know which you need. Tick one or more."
        }
      </Intro>
    }
    // Two forks can be of one name, but no two branches can.
    for question in session.follow_ups key question.fork.branches[0].name {
      <QuestionCard question={question}/>
    }
    <NextButton to={:guide}>"Write my guide"</NextButton>
  </div>
}

view QuestionCard(question: Question) {
  <section class="card stack" role="group" aria-label={question.fork.question}>
    <h2><Prose text={question.fork.question}/></h2>
    <p class="muted">
      <Icon name={icons.split}/>
      " "
      <code>{question.fork.feature}</code>
      " forked in {question.version}. "
      <Prose text={question.why}/>
    </p>
    <div class="branches">
      for branch in question.fork.branches {
        <label>
          <input
            type="checkbox"
            aria-label={if branch.about.is_empty() { branch.name } else { branch.about }}
            checked={session.chosen.has(branch.name)}
            on.change={session.choose(branch.name, checked)}
          />
          <Described name={branch.name} about={branch.about}/>
        </label>
      }
    </div>
  </section>
}
