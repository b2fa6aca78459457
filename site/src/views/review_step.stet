// The second step: see the disguise, and settle whatever is in doubt.
import ../desk
import ./comparison { Comparison }
import ./leftover_list { LeftoverList }
import ./notices { NoDocument }
import ./question { Questions }
import ./timeline { Timeline }

pub view ReviewStep() {
  if desk.current.document.is_blank() {
    <NoDocument/>
  } else {
    <div class="workbench aside-first">
      <Comparison/>
      <aside class="follows">
        <Questions/>
        <LeftoverList/>
        <Timeline/>
      </aside>
    </div>
  }
}
