// The form for adding a party, or for changing one.
import unicode
import widgets/combobox
import widgets/dialog
import ../desk
import ../rules/parties { Kind, Party }
import ../rules/prose { Prose, squeeze }

const usual_roles: List<Text> = ["Claimant", "Defendant", "Witness", "Doctor", "Employer", "Child"]

var editing: Party? = none

// A party whose id isn't in the matter is a new one.
pub fn open(party: Party) { @editing = party }

pub fn open_new(name: Str = "", kind: Kind = :person) {
  open(Party { id: 0, name, role: "", kind })
}

pub view PartyDialog() {
  if @editing is some(party) { <PartyForm key={party.id} party={party}/> }
}

view PartyForm(party: Party) {
  // What the case's earlier documents knew of a party can only be added to, apart from its role.
  live earlier = desk.current.earlier_party(party.id)
  live is_settled = @earlier is not none
  live settled_aliases = @earlier?.aliases else []
  var draft = Party {
    ..party,
    aliases: party.aliases.filter(alias => not @settled_aliases.has(alias)),
  }

  var problem: Text? = none
  live title = if party.id == 0 { "Add a party" } else { "Edit this party" }

  fn save() {
    (name, role) = (squeeze(@draft.name), squeeze(@draft.role))
    if Prose(name).words.is_empty() {
      @problem = "Enter the name as it's written in the document."
    } else if role.is_empty() {
      @problem = "Enter a role. It's what the expert will read in place of the name."
    } else {
      desk.put_party(Party { ..@draft, name, role, address: unicode.trim(@draft.address) })
      @editing = none
    }
  }

  <dialog.AlertDialog aria-label={@title} on.close={@editing = none}>
    <form on.submit={save()} on.input={@problem = none}>
      <h2>{@title}</h2>
      if @is_settled {
        <p class="muted">
          "This party is in an earlier document, so its name and kind are fixed. It can change its role, and gain other names, or an address if it has none."
        </p>
      }
      <div class="segmented" role="group" aria-label="Kind of party">
        for kind in Kind.all {
          <button
            type="button"
            disabled={@is_settled}
            aria-pressed={@draft.kind == kind}
            on.click={@draft.kind = kind}
          >
            {kind.title}
          </button>
        }
      </div>
      <label>
        "Full name"
        <input
          autocomplete="off"
          autofocus={party.name.is_empty()}
          disabled={@is_settled}
          value={edit @draft.name}
        />
      </label>
      <label>
        "Role"
        <input autocomplete="off" autofocus={not party.name.is_empty()} value={edit @draft.role}/>
      </label>
      <div class="roles" role="group" aria-label="Usual roles">
        for role in usual_roles {
          <button
            type="button"
            class="small ghost"
            on.click={(@draft.role, @problem) = (role, none)}
          >
            {role}
          </button>
        }
      </div>
      <label>
        "Address (optional)"
        <input
          autocomplete="off"
          disabled={@earlier is some(known) and not known.address.is_blank()}
          value={edit @draft.address}
        />
      </label>
      <Aliases aliases={edit @draft.aliases} settled={@settled_aliases}/>
      if @problem is some(message) { <p class="alert danger" role="alert">{message}</p> }
      <footer>
        <button type="button" on.click={@editing = none}>"Cancel"</button>
        <button class="primary">"Save party"</button>
      </footer>
    </form>
  </dialog.AlertDialog>
}

view Aliases(edit aliases: List<Text>, settled: List<Text>) {
  live chosen = @aliases.map(alias => combobox.Option { value: alias, label: alias })

  <div class="aliases">
    <label for="aliases">"Other names (optional)"</label>
    if not settled.is_empty() { <small>"Already known as {settled.join(", ")}."</small> }
    <combobox.MultiSelect
      id="aliases"
      allows_custom={true}
      options={[]}
      chosen={@chosen}
      on.change={@aliases = value.map(option => option.value)}
    />
    <small class="muted">
      "Nicknames, former names or trading names, with commas between them."
    </small>
  </div>
}
