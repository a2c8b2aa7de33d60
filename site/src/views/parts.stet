// Small pieces that several stages use.
import icons { Icon }
import ../navigation { Stage }

// A sentence in which `backticks` mark code. One that's left over is just a character.
pub view Prose(text: Str) {
  pieces = text.split('`').list()

  for i, piece in pieces key i {
    if i % 2 == 0 {
      {piece}
    } else if i + 1 < pieces.size {
      <code>{piece}</code>
    } else {
      "`{piece}"
    }
  }
}

// A feature or a branch, beside its checkbox.
pub view Described(name: Str, about: Str) {
  if about.is_empty() {
    <b>{name}</b>
  } else {
    <b><Prose text={about}/></b>
    <code class="own-name">{name}</code>
  }
}

// Goes under a CodeField, which names this `id` in its aria-describedby.
pub view TabHint(id: Literal) {
  <small id={id} class="muted">
    "Tab indents. To leave this field, press Escape and then Tab."
  </small>
}

pub view Warnings(sentences: [Text]) {
  for sentence in sentences {
    <p class="alert warning">
      <Icon name={icons.triangle_alert}/><span><Prose text={sentence}/></span>
    </p>
  }
}

pub view Intro(title: Str, children: view()) {
  <div class="intro">
    <h1 id="title" tabindex="-1">{title}</h1>
    <p class="lede">children()</p>
  </div>
}

pub view NextButton(to: Stage, children: view()) {
  <button
    class="primary"
    disabled={Int(to) > Int(navigation.furthest)}
    on.click={navigation.go(to)}
  >
    children() <Icon name={icons.arrow_right}/>
  </button>
}
