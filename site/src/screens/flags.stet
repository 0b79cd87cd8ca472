// What the market list is missing, each with the way to mend it.
import ../parts/controls { Flag }
import ../parts/entries
import ../party
import ../rules/edits
import ../rules/figures
import ../rules/needs { one }
import ../rules/plan { Ingredient }
import ../rules/targets { Target }
import ../rules/warnings
import ./ingredient_dialog

live unwritten = party.orders.filter(order => order.dish.recipe.lines.is_empty())
live overfull = party.orders.filter_map(order => warnings.about_room(order.dish, party.plan))
live flagged = party.items.filter(item => item.is_flagged())
live namesakes = warnings.about_namesakes(party.items)

pub live count = @unwritten.size + @overfull.size + @flagged.size + @namesakes.size

pub view MarketFlags() {
  for order in @unwritten key order.dish.id {
    <Flag>
      <a href="/?screen=recipes&dish={order.dish.id}"><b>{order.dish.name}</b></a>
      " has no ingredients yet, so nothing is listed for it."
    </Flag>
  }
  for at, warning in @overfull key at {
    <Flag>"{warning} Its amounts may be too large on this list."</Flag>
  }
  for at, warning in @namesakes key at { <Flag>{warning}</Flag> }
  for item in @flagged key item.ingredient.id {
    for measure in item.unknown_measures() {
      <ConversionFlag
        key={party.key_of(:ingredient(item.ingredient.id))}
        ingredient={item.ingredient}
        measure={measure}
      />
    }
    if item.lacks_market_measure() {
      <Flag>
        <div class="row mend">
          <span><b>{item.ingredient.name}</b>" has no market measure to be rounded up to."</span>
          <button
            class="screen-only"
            aria-label="Say how {item.ingredient.name} is sold"
            on.click={ingredient_dialog.open(item.ingredient.id)}
          >
            "Say how it's sold"
          </button>
        </div>
      </Flag>
    }
  }
}

pub view ConversionFlag(ingredient: Ingredient, measure: Str) {
  var typed = ""
  var is_refused = false

  fn save() {
    size = entries.amount.read(@typed) else {
      @is_refused = true
      return
    }

    target: Target = match ingredient.measure_named(measure) {
      some(hers) => :measure(ingredient.id, hers.id)
      none => :ingredient(ingredient.id)
    }

    party.change([target], it => {
      if edit it.ingredient(ingredient.id) is some(found) {
        edits.set_conversion(edit found, measure, size)
      }
    })
  }

  <Flag>
    <div class="row mend">
      <span>
        <b>{ingredient.name}</b>" has no conversion for “{measure}”, so that isn't counted."
      </span>
      <form class="conversion screen-only" on.submit={save()}>
        "{figures.counted(one, measure)} ="
        <span class="input">
          <input
            inputmode="decimal"
            aria-label="One {measure} of {ingredient.name}"
            value={edit @typed}
          />
          <span>{ingredient.unit.label}</span>
        </span>
        <button aria-label="Save the {measure} of {ingredient.name}">"Save"</button>
      </form>
    </div>
    if @is_refused {
      <small class="danger" role="alert">{entries.amount.help}</small>
    }
  </Flag>
}
