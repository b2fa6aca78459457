// The first step: the document, and who is in it.
import icons { Icon }
import ../desk
import ./case_panel { CasePanel }
import ./clashes { Clashes }
import ./notices { GoTo }
import ./party_list { PartyList }
import ./text_file { Paper }

pub view Prepare() {
  <Introduction/>
  <div class="workbench">
    <Paper
      label="Your document"
      text={desk.current.document}
      placeholder={
        if desk.current.earlier is none {
          "Paste the case summary here."
        } else {
          "Paste the case's next document here."
        }
      }
      on.type={desk.type_document(value)}
      on.open={desk.replace_document(value)}
    >
      if desk.current.document.is_empty()
          and desk.current.parties.is_empty()
          and desk.current.earlier is none {
        <button class="small primary" on.click={desk.load_sample()}>
          <Icon name={icons.sparkles}/>"Try a sample case"
        </button>
      }
    </Paper>
    <aside>
      <Clashes/>
      <CasePanel/>
      <PartyList/>
      if desk.current.document.is_blank() {
        <Promises/>
      } else {
        <GoTo step={:review}>"Review the disguise"</GoTo>
      }
    </aside>
  </div>
}

view Introduction() {
  <section class="introduction">
    <div>
      <h1>"Send the story." <br/> <em>"Keep the names."</em></h1>
      <p>
        "Swap the people and dates in a document for stand-ins, let an outside expert edit it, and then put everything back. Nothing leaves this browser."
      </p>
    </div>
    <figure class="specimen">
      <small>"You have"</small>
      <p>
        <span class="real ink-0">"Anna Ito"</span>
        " saw Dr "
        <span class="real ink-3">"Bell"</span>
        " on "
        <span class="real date">"3 May 2022"</span> "."
      </p>
      <small>"They read"</small>
      <p>
        <span class="stand-in ink-0">"[Claimant]"</span>
        " saw Dr "
        <span class="stand-in ink-3">"[Surgeon surname]"</span>
        " on " <span class="stand-in date">"[8 October 2019]"</span> "."
      </p>
    </figure>
  </section>
}

view Promises() {
  <ul class="promises">
    <li>
      <Icon name={icons.users}/>"If two parties share a surname, you're asked which one is meant."
    </li>
    <li>
      <Icon name={icons.calendar_range}/>"Dates move together, so the days between them stay true."
    </li>
    <li>
      <Icon name={icons.key_round}/>
      "A key that you keep restores the draft, even if its paragraphs have moved."
    </li>
  </ul>
}
