// The third step: save the key, and then take the copy.
import browser
import icons { Icon }
import ../desk
import ../keyring
import ../rules/cases
import ../rules/disguise { Disguise }
import ../rules/expert_dates
import ../rules/key_file { KeyFile }
import ../rules/matter
import ../rules/mentions
import ../steps
import ./clashes { Clashes }
import ./copying
import ./expert_warning { ExpertWarning }
import ./key_table { KeyTable }
import ./notices { Blocked, GoTo, NoDocument }

pub view Send() {
  if desk.current.document.is_blank() {
    <NoDocument/>
  } else if desk.reviewed.outgoing() is some(outgoing)
      and cases.key_for(desk.current, desk.reviewed) is some(file) {
    <Handover outgoing={outgoing} file={file}/>
  } else if not desk.reviewed.clashes.is_empty() {
    <div class="alone"><Clashes><GoTo step={:prepare}>"Reword the document"</GoTo></Clashes></div>
  } else {
    <Blocked title="{desk.reviewed.open_questions().with_noun("question", "questions")} to answer first">
      <p class="muted">"The page won't guess who a name means, or which day a date is."</p>
      <GoTo step={:review}>"Go to the questions"</GoTo>
    </Blocked>
  }
}

view Handover(outgoing: Disguise, file: KeyFile) {
  live is_saved = keyring.held == file

  // A copy can only be taken once its own key has been saved, so any change locks it again, unless
  // it only matters to the next document, as keeping a word does. A label matters to the note, even
  // if it makes no new stand-in.
  live is_unlocked = keyring.held is some(held)
    and KeyFile { ..held, carried: file.carried } == file
    and (held.carried is none or held.carried?.labels == file.carried?.labels)

  <div class="workbench">
    <div class="pile">
      <section class="paper" aria-label="The copy to send">
        <header><h2>"The copy to send"</h2> <span class="badge">"No. {file.code}"</span></header>
        <div class="prose outgoing" tabindex="0">{outgoing.text}</div>
      </section>
      <KeyTable items={desk.reviewed.items}/>
    </div>
    <aside class="first-on-phone">
      <Warnings/>
      <SaveKey file={file} is_saved={@is_saved}/>
      <TakeCopy text={outgoing.text} code={file.code} is_locked={not @is_unlocked}/>
      <AddAnother file={file} is_locked={not @is_saved}/>
      if @is_unlocked {
        <button class="ghost" on.click={steps.go_to(:restore)}>
          "When it comes back, restore it" <Icon name={icons.arrow_right}/>
        </button>
      }
    </aside>
  </div>
}

view Warnings() {
  <ExpertWarning dates={expert_dates.still_in(desk.reviewed.items, desk.current.expert_dates)}/>
  if not desk.unchecked.is_empty() {
    <p class="alert warning">
      <span>
        "The copy still shows {desk.unchecked.size.with_noun("phrase", "phrases")} that you haven't checked, such as “{desk.unchecked[0].text}”. "
        <button class="link" on.click={steps.go_to(:review)}>"Check now"</button>
      </span>
    </p>
  }
  for party in desk.reviewed.cast.revealing() {
    <p class="alert warning">"The role “{party.role}” has a party's name in it."</p>
  }
  for change in desk.changed_labels key change.party {
    if mentions.has_name(change.was, desk.current.parties) {
      <p class="alert warning">
        "The note gives the old role “{change.was}”, which has a party's name in it."
      </p>
    }
  }
}

view SaveKey(file: KeyFile, is_saved: Bool) {
  <section class="panel" aria-label="Keep the key">
    <header>
      <h2>"First, keep the key"</h2>
      if is_saved { <span class="badge success">"Saved"</span> }
    </header>
    <p class="muted">
      "It holds the real names, the date shift and your original text. File it with the case, and never send it."
      if not file.key.earlier.is_empty() {
        " It holds all {file.documents().size} documents, and takes the place of the case's earlier keys."
      }
    </p>
    <button class.primary={not is_saved} on.click={keyring.save(file)}>
      <Icon name={icons.key_round}/>"Save the key"
    </button>
  </section>
}

view TakeCopy(text: Str, code: Str, is_locked: Bool) {
  <section class="panel" aria-label="Send the copy">
    <header><h2>"Then, send the copy"</h2></header>
    if is_locked {
      <p class="muted">"Save the key for this version first. It can't be restored without it."</p>
    }
    <button
      class.primary={not is_locked}
      disabled={is_locked}
      on.click={copying.copy_text(text, "the disguised text")}
    >
      <Icon name={icons.clipboard_copy}/>"Copy the disguised text"
    </button>
    <button disabled={is_locked} on.click={Files.download(File([text], "disguised-{code}.txt"))}>
      <Icon name={icons.download}/>"Download it"
    </button>
    <blockquote class="note">{cover_note()}</blockquote>
    <button class="ghost" on.click={copying.copy_text(cover_note(), "the note")}>
      "Copy this note for the expert"
    </button>
  </section>
}

view AddAnother(file: KeyFile, is_locked: Bool) {
  fn add() {
    desk.go_on(matter.following(file) else panic("a new key has nothing carried"))
    steps.go_to(:prepare)
  }

  <section class="panel" aria-label="Go on with the case">
    <p class="muted">
      if is_locked { "Save the key for this version first. " }
      "The case's next document will have the same stand-ins and shift. Always go on from the newest key."
    </p>
    <button disabled={is_locked} on.click={add()}>
      <Icon name={icons.file_plus}/>"Add another document"
    </button>
  </section>
}

fn cover_note() -> Text {
  // A date that could only be read one way may be shifted to one that can be read both ways.
  has_figures =
    desk.reviewed.items.any(item => item.subject is :date(date) and date.depends_on_order())
  first = if desk.reviewed.order is some(:month_first) { "month" } else { "day" }
  order = if has_figures { " Dates in figures have the {first} first." } else { "" }
  changes = desk.changed_labels.map(change => " {change.sentence()}").join("")

  "The names and dates in square brackets are stand-ins. Edit and reorder freely, and reuse them as you like, but keep each one as it's written. The days between full dates are true.{order}{changes}"
}
