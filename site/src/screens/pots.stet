import ../parts/controls { Field, Flag, RemoveButton }
import ../parts/naming { AddButton, NameField }
import ../party
import ../rules/edits
import ../rules/plan { Pot, Vessel }
import ./pot_drawing { PotDrawing }

live names = party.plan.pots.map(it => it.name)

pub view Pots() {
  <section>
    <header>
      <h2>"Pots"</h2>
      <AddButton
        question="Add a pot"
        example="Rented pot"
        taken={@names}
        on.add={party.change([], it => edits.add_pot(edit it, value))}
      >
        "Add a pot"
      </AddButton>
    </header>
    if party.plan.pots.is_empty() {
      <p class="empty">"Add each size of pot that you cook in."</p>
    }
    <div class="pots">
      for pot in party.plan.pots { <PotEditor key={party.key_of(:pot(pot.id))} pot={pot}/> }
    </div>
    for at, warning in party.pot_warnings key at { <Flag>{warning}</Flag> }
  </section>
}

view PotEditor(pot: Pot) {
  live potful_count = party.potfuls.count(it => it.batch.pot.id == pot.id)

  <div class="card pot">
    <div class="title">
      <NameField
        aria-label="Name of {pot.name}"
        current={pot.name}
        taken={@names}
        on.rename={party.change([:pot(pot.id)], it => edits.rename_pot(edit it, pot.id, value))}
      />
      <RemoveButton
        what={pot.name}
        on.remove={party.remove(
          :pot(pot.id),
          pot.name,
          it => it.pots.retain(other => other.id != pot.id),
        )}
      />
    </div>
    <PotDrawing pot={pot} percent_full={pot.fill_line}/>
    <p class="workload"><b>{@potful_count.with_noun("potful")}</b>" at this party"</p>
    <Field label="To the brim" unit="litres">
      <input
        inputmode="decimal"
        aria-label="Litres in {pot.name}"
        value={pot.litres}
        on.change={party.change_pot(pot.id, it => it.litres = value)}
      />
    </Field>
    <Field label="Fill line" unit="%">
      <input
        inputmode="numeric"
        aria-label="Fill line of {pot.name}"
        value={pot.fill_line}
        on.change={party.change_pot(pot.id, it => it.fill_line = value)}
      />
    </Field>
    <label>
      "How many"
      <input
        type="number"
        min="0"
        aria-label="How many of {pot.name}"
        value={pot.count}
        on.change={party.change_pot(pot.id, it => it.count = value)}
      />
    </label>
    <label>
      "Kind"
      <select
        aria-label="Kind of {pot.name}"
        value={pot.vessel}
        on.change={party.change_pot(pot.id, it => it.vessel = value)}
      >
        for vessel in Vessel.all { <option value={vessel.name}>{vessel.label}</option> }
      </select>
    </label>
  </div>
}
