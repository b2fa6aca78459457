// What a step shows when it has nothing to work on, and the button that leads from one to the next.
import icons { Icon }
import ../steps { Step }

pub view Blocked(title: Str, children: view()) {
  <section class="panel blocked">
    <h2>{title}</h2>
    children()
  </section>
}

pub view NoDocument() {
  <Blocked title="There's no document yet">
    <p class="muted">"Paste one and list its parties, and its disguise will appear here."</p>
    <GoTo step={:prepare}>"Add a document"</GoTo>
  </Blocked>
}

pub view GoTo(step: Step, children: view()) {
  <button class="primary onward" on.click={steps.go_to(step)}>
    children() <Icon name={icons.arrow_right}/>
  </button>
}
