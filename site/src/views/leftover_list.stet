// The words that are still showing, to hide or to keep.
import icons { Icon }
import widgets/menus
import ../desk
import ../rules/leftovers { Leftover }
import ../rules/parties { Kind, Party }
import ../rules/questions

table Cover    | title: Str        | role: Str      | kind: Kind {
  person       | "A person"        | "Person"       | :person
  organization | "An organization" | "Organization" | :organization
  place        | "A place"         | "Place"        | :term
  other        | "Something else"  | "Detail"       | :term
}

pub view LeftoverList() {
  live kept = desk.reviewed.leftovers.filter(leftover => desk.current.kept.has(leftover.folded))

  <section class="panel" tabindex="-1" aria-label="Still showing">
    <header>
      <h2>"Still showing"</h2>
      if not desk.unchecked.is_empty() {
        <span class="badge primary">"{desk.unchecked.size} to check"</span>
      }
    </header>
    if desk.unchecked.is_empty() {
      <p class="settled">
        <Icon name={icons.circle_check}/>
        "No capitalized word is left to check. A job or an event can still give someone away, so read it through."
      </p>
    } else {
      <ul>
        for leftover in desk.unchecked { <LeftoverRow leftover={leftover}/> }
      </ul>
    }
    if not @kept.is_empty() {
      <p class="kept">
        <span class="muted">"Kept:"</span>
        for leftover in @kept {
          <button
            class="small"
            aria-label="Check {leftover.text} again"
            data-tip="Check it again"
            on.click={desk.set_kept(leftover.folded, false)}
          >
            {leftover.text}
          </button>
        }
      </p>
    }
  </section>
}

// The id of the button that opens a leftover's menu.
pub fn menu_id(leftover: Leftover) -> HtmlName { "hide-{leftover.first_place.start}" }

view LeftoverRow(leftover: Leftover) {
  live context = questions.context(desk.current.document, leftover.first_place)

  fn hide(cover: Cover) {
    desk.put_party(Party { id: 0, name: leftover.text, role: cover.role, kind: cover.kind })
  }

  <li>
    <span class="phrase" data-tip="{@context.0}{leftover.text}{@context.1}">
      <span class="leftover">{leftover.text}</span>
      if leftover.count() > 1 { <small class="muted">" ×{leftover.count()}"</small> }
    </span>
    <menus.Menu id={menu_id(leftover)} class="small" aria-label="Hide {leftover.text}">
      view label() { "Hide as" <Icon name={icons.chevron_down}/> }
      for cover in Cover.all {
        <menus.MenuItem on.click={hide(cover)}>{cover.title}</menus.MenuItem>
      }
    </menus.Menu>
    <button
      class="small ghost"
      aria-label="Keep {leftover.text}"
      on.click={desk.set_kept(leftover.folded, true)}
    >
      "Keep"
    </button>
  </li>
}
