// A page that disguises the people and dates in a document, and later restores them.
import icons { Icon }
import widgets/dialog
import widgets/toasts
import widgets/tooltips
import ./desk
import ./views/party_dialog { PartyDialog }
import ./views/prepare { Prepare }

action start_over() {
  skip if running

  is_sure = await dialog.confirm(
    "Clear everything?",
    detail: "The document, its parties and your answers will be erased from this tab. Keys that you've saved as files will still work.",
    accept: "Clear everything",
    is_destructive: true,
  )
  if is_sure { desk.clear() }
}

view Page() {
  <header class="masthead">
    <span class="wordmark"><Icon name={icons.venetian_mask}/>"Disguiser"</span>
    <div class="masthead-tools">
      <button class="ghost small" disabled={not desk.can_undo} on.click={desk.undo_last()}>
        <Icon name={icons.undo_2}/>"Undo"
      </button>
      <button class="ghost small" on.click={start_over()}>
        <Icon name={icons.eraser}/>"Start over"
      </button>
    </div>
  </header>
  <main>
    <Prepare/>
  </main>
  <PartyDialog/>
  <dialog.ConfirmDialog/>
  <toasts.ToastList/>
  <tooltips.Tooltips/>
}
