// A page that disguises the people and dates in a document, and later restores them.
import icons { Icon }
import widgets/dialog
import widgets/tabs
import widgets/toasts
import widgets/tooltips
import ./desk
import ./keyring
import ./returned
import ./steps { Step }
import ./views/party_dialog { PartyDialog }
import ./views/prepare { Prepare }
import ./views/restore { Restore }
import ./views/review_step { ReviewStep }
import ./views/send { Send }

action start_over() {
  skip if running

  is_sure = await dialog.confirm(
    "Clear everything?",
    detail: "The document, your answers and any returned draft will be erased from this tab. Keys that you've saved as files will still work.",
    accept: "Clear everything",
    is_destructive: true,
  )
  if not is_sure { return }
  desk.clear()
  keyring.forget()
  returned.set_draft("")
  steps.go_to(:prepare)
}

view Page() {
  <header id="top" class="masthead">
    <span class="wordmark"><Icon name={icons.venetian_mask}/>"Disguiser"</span>
    <tabs.Tabs
      id="steps"
      class="steps"
      aria-label="Steps"
      items={Step.all}
      selected={steps.current}
      on.select={steps.go_to(value)}
    >
      view label(step) {
        <span class="step-number" aria-hidden="true">{Int(step) + 1}</span> {step.title}
      }
    </tabs.Tabs>
    <div class="masthead-tools">
      <button
        class="ghost small"
        disabled={not desk.can_undo or steps.current == :restore}
        on.click={desk.undo_last()}
      >
        <Icon name={icons.undo_2}/>"Undo"
      </button>
      <button class="ghost small" on.click={start_over()}>
        <Icon name={icons.eraser}/>"Start over"
      </button>
    </div>
  </header>
  <main>
    <tabs.Panel id="steps">
      match steps.current {
        :prepare => <Prepare/>
        :review => <ReviewStep/>
        :send => <Send/>
        :restore => <Restore/>
      }
    </tabs.Panel>
  </main>
  <PartyDialog/>
  <dialog.ConfirmDialog/>
  <toasts.ToastList/>
  <tooltips.Tooltips/>
}
