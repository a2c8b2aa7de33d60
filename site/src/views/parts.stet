// Small pieces that several stages use.
import icons { Icon }
import ../navigation { Stage }

// A sentence in which `backticks` mark code.
pub view Prose(text: Str) {
  for i, piece in text.split('`').list() key i {
    if i % 2 == 1 { <code>{piece}</code> } else { {piece} }
  }
}

pub view Warnings(sentences: [Text]) {
  for sentence in sentences {
    <p class="alert warning">
      <Icon name={icons.triangle_alert}/><span><Prose text={sentence}/></span>
    </p>
  }
}

pub view Intro(title: Str, children: view()) {
  <div class="intro">
    <h1 id="title" tabindex="-1">{title}</h1>
    <p class="lede">children()</p>
  </div>
}

pub view NextButton(to: Stage, children: view()) {
  <button
    class="primary"
    disabled={Int(to) > Int(navigation.furthest)}
    on.click={navigation.go(to)}
  >
    children() <Icon name={icons.arrow_right}/>
  </button>
}
