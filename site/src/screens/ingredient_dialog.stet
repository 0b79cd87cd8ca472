// The dialog for one ingredient, which any screen can open. Each change is saved as it's made.
import widgets/dialog
import ../parts/controls { Field }
import ../parts/entries { EntryField }
import ../parts/naming { NameField }
import ../party { change_ingredient }
import ../rules/edits
import ../rules/plan { Ingredient, Stall, Unit }
import ../rules/targets { Target }
import ../rules/typing { write_quantity }
import ./measure_table { MeasureTable }

var open_key: (Target, Int)? = none

pub fn open(id: Int) { @open_key = party.key_of(:ingredient(id)) }

pub view IngredientButton(ingredient: Ingredient) {
  <button
    type="button"
    class="link"
    aria-label="Edit {ingredient.name}"
    on.click={open(ingredient.id)}
  >
    {ingredient.name}
  </button>
}

live opened =
  party.plan.ingredients.first_where(it => party.key_of(:ingredient(it.id)) == @open_key)

// Otherwise the dialog would spring open again when a removal is undone.
task forget_if_removed {
  run while @open_key is not none and @opened is none

  @open_key = none
}

// A field saves when it loses the focus, but not if it's removed while it has it.
action close() {
  skip if running

  Window.focus("ingredient-done")
  await next_draw()
  @open_key = none
}

pub view IngredientDialog() {
  ingredient = @opened else return
  users = party.plan.dishes().filter(dish => dish.calls_for(ingredient.id)).map(dish => dish.name)

  <dialog.Dialog class="ingredient" aria-label={ingredient.name} on.close={close()}>
    // The focus starts here, since a field would bring up a phone's keyboard.
    <div class="stack" tabindex="-1" autofocus>
      <h2>
        <NameField
          aria-label="Name of the ingredient"
          current={ingredient.name}
          taken={party.plan.ingredients.map(it => it.name)}
          on.rename={party.change(
            [:ingredient(ingredient.id)],
            it => edits.rename_ingredient(edit it, ingredient.id, value),
          )}
        />
      </h2>
      <Details ingredient={ingredient}/>
      <MeasureTable ingredient={ingredient}/>
      <footer>
        if users.is_empty() {
          <button
            class="ghost danger"
            on.click={party.change(
              [:ingredient(ingredient.id)],
              it => edits.remove_ingredient(edit it, ingredient.id),
            )}
          >
            "Remove this ingredient"
          </button>
        } else {
          <small class="muted">"Used in {users.join(", ")}"</small>
        }
        <button id="ingredient-done" class="primary" on.click={close()}>"Done"</button>
      </footer>
    </div>
  </dialog.Dialog>
}

view Details(ingredient: Ingredient) {
  <div class="details">
    <label>
      "Bought at"
      <select
        value={ingredient.stall}
        on.change={change_ingredient(ingredient.id, it => it.stall = value)}
      >
        for stall in Stall.all { <option value={stall.name}>{stall.label}</option> }
      </select>
    </label>
    <label>
      "Added up in"
      <select
        aria-label="Added up in"
        value={ingredient.unit}
        on.change={change_ingredient(ingredient.id, it => edits.change_unit(edit it, value))}
      >
        for unit in Unit.all { <option value={unit.name}>{unit.label}</option> }
      </select>
      <small>"A change clears its sizes and its stock."</small>
    </label>
    <Field label="Lost in trimming" unit="%" hint="Peel, stalks, stones and the like.">
      <input
        inputmode="numeric"
        aria-label="Lost in trimming"
        value={ingredient.trim_loss}
        on.change={change_ingredient(ingredient.id, it => it.trim_loss = value)}
      />
    </Field>
    <Field
      label="Already in the store"
      unit={ingredient.unit.label}
      hint="This comes off the market list."
    >
      <EntryField
        inputmode="decimal"
        aria-label="Already in the store"
        shown={write_quantity(ingredient.in_store)}
        entry={entries.stock}
        on.entry={change_ingredient(ingredient.id, it => it.in_store = value)}
      />
    </Field>
  </div>
}
