// The case that the open document belongs to, and the way into one from its key.
import browser
import icons { Icon }
import uploads
import widgets/toasts
import ../desk
import ../keyring
import ../rules/key_file { KeyFile }
import ../rules/matter

// For a key that has no cast.
pub fn why_not_continued(file: KeyFile) -> Str {
  if file.carried is none {
    "This key was saved before keys listed the parties. It still restores its copy, but can't be continued."
  } else {
    "This key's list of parties is damaged, so it can't be continued."
  }
}

pub fn refuse_file(file: File) {
  toasts.show("{Files.name(file)} isn't a key from this page, or it's damaged.", kind: :error)
}

pub view CasePanel() {
  action open(files: List<File>) {
    restart if running

    file = files.first() else return
    opened = key_file.read(await Files.read_text(file) else "") else return refuse_file(file)
    if matter.following(opened) is some(next) {
      keyring.hold(opened)
      desk.go_on(next)
    } else {
      toasts.show(why_not_continued(opened), kind: :error)
    }
  }

  <section class="panel" aria-label="Case">
    <header>
      <h2>"Case"</h2>
      <uploads.FileButton class="small" accept=".json" multiple={false} on.files={open(value)}>
        <Icon name={icons.key_round}/>"Continue a case"
      </uploads.FileButton>
    </header>
    if desk.current.earlier is some(file) {
      <ol class="earlier" aria-label="Earlier documents">
        for i, sent in file.documents() key i {
          <li><span class="badge">"No. {sent.code}"</span> " " <span>{sent.opening()}</span></li>
        }
      </ol>
    }
    <p class="muted">
      "Always go on from a case's newest key. Going on twice from one key makes two cases that disagree."
    </p>
  </section>
}
