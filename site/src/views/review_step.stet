// The second step: see the disguise, and settle whatever is in doubt.
import ../desk
import ./clashes { Clashes }
import ./comparison { Comparison }
import ./leftover_list { LeftoverList }
import ./notices { GoTo, NoDocument }
import ./question { Questions }
import ./timeline { OrderQuestion, Timeline }

pub view ReviewStep() {
  if desk.current.document.is_blank() {
    <NoDocument/>
  } else {
    <div class="workbench aside-first">
      <Comparison/>
      <aside class="follows">
        <Clashes><GoTo step={:prepare}>"Reword the document"</GoTo></Clashes>
        <Questions/>
        <OrderQuestion/>
        <LeftoverList/>
        if desk.reviewed.outgoing() is not none { <GoTo step={:send}>"Get it ready to send"</GoTo> }
        <Timeline/>
      </aside>
    </div>
  }
}
