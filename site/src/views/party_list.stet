// The parties, each with the spellings of it that were found.
import icons { Icon }
import ../desk
import ../rules/parties { Party }
import ../rules/tallies
import ./inks
import ./party_dialog

pub view PartyList() {
  live revealing = desk.reviewed.cast.revealing()
  live suggested = tallies.likely_parties(desk.unchecked)

  <section class="panel" aria-label="Parties">
    <header>
      <h2>"Parties"</h2>
      <button class="small" on.click={party_dialog.open_new()}>
        <Icon name={icons.plus}/>"Add a party"
      </button>
    </header>
    if desk.current.parties.is_empty() {
      <p class="muted">
        "List everyone who mustn't be recognized. Give the full name once, and the surnames, initials, possessives and addresses are gathered for you."
      </p>
    }
    <ul class="parties" tabindex="-1">
      for party in desk.current.parties {
        <PartyCard party={party} is_revealing={@revealing.any(other => other.id == party.id)}/>
      }
    </ul>
    if not @suggested.is_empty() {
      <p class="suggestions">
        <span class="muted">"Also named:"</span>
        for name in @suggested {
          <button
            class="small"
            aria-label="Add {name}"
            on.click={party_dialog.open_new(name: name, kind: parties.guess_kind(name))}
          >
            <Icon name={icons.plus}/>{name}
          </button>
        }
      </p>
    }
  </section>
}

view PartyCard(party: Party, is_revealing: Bool) {
  live usages = tallies.usages(desk.reviewed, party.id)

  <li class="party {inks.of_party(party.id)}">
    <div class="who">
      <strong>{party.name}</strong>
      <span class="stand-in">"[{desk.reviewed.cast.label(party.id)}]"</span>
      if desk.changed_labels.first_where(change => change.party == party.id) is some(change) {
        <small class="was muted">"was [{change.was}]"</small>
      }
    </div>
    <div class="tools">
      <button
        class="ghost icon small"
        aria-label="Edit {party.name}"
        data-tip="Edit"
        on.click={party_dialog.open(party)}
      >
        <Icon name={icons.pencil}/>
      </button>
      if desk.current.earlier_party(party.id) is none {
        <button
          class="ghost icon small"
          aria-label="Remove {party.name}"
          data-tip="Remove"
          on.click={desk.remove_party(party.id)}
        >
          <Icon name={icons.x}/>
        </button>
      }
    </div>
    <div class="usages">
      for usage in @usages {
        <span
          class="usage"
          class.unsure={usage.is_unsure}
          data-tip={if usage.is_unsure { "You'll be asked who this means" } else { none }}
        >
          {usage.text}
          if usage.count > 1 { <small>" ×{usage.count}"</small> }
          if usage.is_unsure { <b>" ?"</b> }
        </span>
      }
      if @usages.is_empty() { <small class="muted">"Not found in the document."</small> }
    </div>
    if is_revealing {
      <p class="alert warning">"This role has a party's name in it, and the expert will see it."</p>
    }
  </li>
}
