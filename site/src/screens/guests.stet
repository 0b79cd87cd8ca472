import ../parts/controls { RemoveButton }
import ../parts/naming { AddButton, NameField }
import ../party
import ../rules/edits

pub view Guests() {
  live names = party.plan.groups.map(it => it.name)

  <div class="groups">
    for group in party.plan.groups {
      <div key={party.key_of(:group(group.id))} class="card group">
        <NameField
          aria-label="Name of {group.name}"
          current={group.name}
          taken={@names}
          on.rename={party.change_group(group.id, it => it.name = copy value)}
        />
        <RemoveButton
          what={group.name}
          on.remove={party.remove(
            :group(group.id),
            group.name,
            it => edits.remove_group(edit it, group.id),
          )}
        />
        <span class="input headcount">
          <input
            type="number"
            min="0"
            aria-label="Guests in {group.name}"
            value={group.guests}
            on.change={party.change_group(group.id, it => it.guests = value)}
          />
          <span>"guests"</span>
        </span>
      </div>
    }
    <AddButton
      key={party.key_of(:party)}
      class="add-tile"
      question="Add a guest group"
      example="In-laws"
      taken={@names}
      on.add={party.change([:party], it => edits.add_group(edit it, value))}
    >
      "Add guests"
    </AddButton>
  </div>
}
