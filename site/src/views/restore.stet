// The last step: put the real names and dates back into the expert's draft.
import browser
import icons { Icon }
import uploads
import ../desk
import ../keyring
import ../returned
import ../rules/cases
import ../rules/expert_dates
import ../rules/key_file { KeyFile }
import ../rules/restoration { Finished, Restoration }
import ../rules/sample
import ../steps
import ./case_panel
import ./copying
import ./expert_warning { ExpertWarning }
import ./loose_end_list { LooseEndList }
import ./restored_sheet { RestoredSheet }
import ./text_file { Paper }

pub view Restore() {
  live finished = returned.restored?.finish(returned.accepted)

  <div class="workbench aside-first">
    <div class="pile" class.has-result={returned.restored is not none}>
      <Paper
        label="The returned draft"
        text={returned.draft}
        placeholder="Paste what the expert sent back."
        on.type={returned.set_draft(value)}
        on.open={if not keyring.open(value) { returned.set_draft(value) }}
      >
        <SampleEdit/>
      </Paper>
      if returned.restored is some(restored) and @finished is some(finished) {
        <RestoredSheet restored={restored} finished={finished.text}/>
      }
    </div>
    <aside class="follows">
      <KeyPanel/>
      if returned.restored is some(restored)
          and @finished is some(finished)
          and keyring.held is some(file) {
        if not file.key.earlier.is_empty() { <TakenFor at={restored.taken_for} file={file}/> }
        if not restored.loose_ends.is_empty() { <LooseEndList loose_ends={restored.loose_ends}/> }
        <Outcome restored={restored} file={file} finished={finished}/>
      }
    </aside>
  </div>
}

view SampleEdit() {
  if returned.draft.is_empty()
      and desk.current.document == sample.document
      and desk.reviewed.outgoing() is some(sent)
      and keyring.held?.key == sent.key {
    <button
      class="small primary"
      on.click={returned.set_draft(sample.edited(sent.text, desk.current.shift))}
    >
      <Icon name={icons.sparkles}/>"Try an expert's edit"
    </button>
  }
}

view KeyPanel() {
  action open(files: List<File>) {
    restart if running

    file = files.first() else return
    if not keyring.open(await Files.read_text(file) else "") { case_panel.refuse_file(file) }
  }

  <section class="panel" aria-label="Key">
    <header>
      <h2>"Key"</h2>
      if keyring.held is some(file) { <span class="badge success">"No. {file.code}"</span> }
    </header>
    <p class="muted">
      if keyring.held is some(file) {
        documents = file.documents()
        if documents.size == 1 {
          "For the document that begins “{documents[0].opening()}”"
        } else {
          "For the {documents.size} documents of the case that begins “{documents[0].opening()}”"
        }
      } else {
        "Open the key that you saved when you sent the copy. Its name begins with PRIVATE-key."
      }
    </p>
    <uploads.FileButton
      class.primary={keyring.held is none}
      accept=".json"
      multiple={false}
      on.files={open(value)}
    >
      <Icon name={icons.key_round}/>
      if keyring.held is none { "Open a key" } else { "Open another key" }
    </uploads.FileButton>
  </section>
}

view TakenFor(at: Int, file: KeyFile) {
  <section class="panel" aria-label="Which document">
    <label>
      "Taken for a draft of"
      <select value={at} on.change={returned.choose_document(value)}>
        for i, sent in file.documents() key i {
          <option value={i}>"No. {sent.code}: {sent.opening()}"</option>
        }
      </select>
    </label>
    <small class="muted">
      "This is the one for “What changed”, the line ends and the order of a new date."
    </small>
  </section>
}

view Outcome(restored: Restoration, file: KeyFile, finished: Finished) {
  fn send_again() {
    desk.go_on(cases.send_again(file, restored, returned.accepted) else return)
    steps.go_to(:prepare)
  }

  <section class="panel" aria-label="Result">
    <header><h2>"Result"</h2></header>
    if restored.suspects_wrong_key(file) {
      <p class="alert danger" role="alert">
        "This draft doesn't look like {if file.key.earlier.is_empty() { "the" } else { "any" }} copy that this key was made for. The wrong key would put in the wrong names and dates."
      </p>
    } else {
      <p class="settled" role="status">
        <Icon name={icons.circle_check}/>
        if finished.text == restored.original.text {
          "This is your original, character for character."
        } else {
          "Put back {restored.put_back.size.with_noun("stand-in", "stand-ins")}."
        }
      </p>
    }
    <button class="primary" on.click={copying.copy_text(finished.text, "the restored text")}>
      <Icon name={icons.clipboard_copy}/>"Copy the restored text"
    </button>
    <button
      on.click={Files.download(File([finished.text], "restored-{restored.original.code}.txt"))}
    >
      <Icon name={icons.download}/>"Download it"
    </button>
    <button disabled={file.cast() is none} on.click={send_again()}>
      <Icon name={icons.repeat}/>"Send it out again"
    </button>
    if file.cast() is not none {
      <ExpertWarning dates={expert_dates.in_draft(finished, file).map(date => date.text)}/>
    }
    <small class="muted">
      if file.cast() is none {
        {case_panel.why_not_continued(file)}
      } else {
        "That makes it the case's next document. Always go on from the newest key."
      }
    </small>
  </section>
}
