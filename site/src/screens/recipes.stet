// The recipe book: a list of the dishes, beside the one that's open.
import ../parts/controls { Field, Flag }
import ../parts/entries { EntryField }
import ../party { change_dish }
import ../rules/edits
import ../rules/figures
import ../rules/needs { one }
import ../rules/plan { Dish, Vessel }
import ../rules/warnings
import ./recipe_lines { RecipeLines }

pub view Recipes(dish: Int? = none) {
  // If the address names no dish, it opens on the first, and keeps to that one even if it's moved.
  var first_id = party.plan.dishes().first()?.id
  live dishes = party.plan.dishes()
  live shown = @dishes.get(
    @dishes.find_where(it => it.id == dish) else @dishes.find_where(it => it.id == @first_id) else 0
  )

  <hgroup>
    <h1>"Recipes"</h1>
    <p>"Write each one at the size that you know by heart, in any measures that you like."</p>
  </hgroup>
  if @shown is some(open) {
    <div class="book">
      <DishList open_id={open.id}/>
      <article key={party.key_of(:dish(open.id))} class="card stack dish-{open.color()}">
        <h2>{open.name}</h2>
        <Settings dish={open}/>
        <div class="settings"><Timing dish={open}/></div>
        <Yield dish={open}/>
        if warnings.about_room(open, party.plan) is some(warning) { <Flag>{warning}</Flag> }
        <RecipeLines dish={open}/>
      </article>
    </div>
  } else {
    <p class="empty">"There are no dishes yet." <a href="/">"Add one to the menu"</a></p>
  }
}

view DishList(open_id: Int) {
  <nav aria-label="Dishes">
    for course in party.plan.courses if not course.dishes.is_empty() {
      <small class="muted">{course.name}</small>
      for dish in course.dishes {
        <a
          class="dish-{dish.color()}"
          href="/?screen=recipes&dish={dish.id}"
          aria-current={if dish.id == open_id { "page" }}
        >
          {dish.name}
        </a>
      }
    }
  </nav>
}

view Settings(dish: Dish) {
  course =
    party.plan.courses.first_where(it => it.dishes.any(other => other.id == dish.id)) else return

  <div class="settings">
    <label>
      "Course"
      <select
        aria-label="Course"
        value={course.id}
        on.change={party.change(
          [:dish(dish.id), :course(value)],
          it => edits.move_dish(edit it, dish.id, value),
        )}
      >
        for choice in party.plan.courses { <option value="{choice.id}">{choice.name}</option> }
      </select>
      <small>"What it competes in."</small>
    </label>
    <label>
      "Cooked in a"
      <select
        value={dish.recipe.vessel}
        on.change={change_dish(dish.id, it => it.recipe.vessel = value)}
      >
        for vessel in Vessel.all { <option value={vessel.name}>{vessel.label}</option> }
      </select>
    </label>
    <Field label="Room in the pot" unit="litres" hint="At its fullest, with water.">
      <input
        inputmode="decimal"
        aria-label="Room in the pot"
        value={dish.recipe.litres}
        on.change={change_dish(dish.id, it => it.recipe.litres = value)}
      />
    </Field>
    <Field label="Lost in cooking" unit="%" hint="Steam and bottom-pot.">
      <input
        inputmode="numeric"
        aria-label="Lost in cooking"
        value={dish.recipe.cooking_loss}
        on.change={change_dish(dish.id, it => it.recipe.cooking_loss = value)}
      />
    </Field>
    <Field label="One serving" unit="ml" hint="On the plate.">
      <input
        inputmode="numeric"
        aria-label="One serving"
        value={dish.recipe.portion_ml}
        on.change={change_dish(dish.id, it => it.recipe.portion_ml = value)}
      />
    </Field>
  </div>
}

view Timing(dish: Dish) {
  <Field label="A potful takes" unit="minutes" hint="Whatever its size.">
    <EntryField
      inputmode="numeric"
      aria-label="A potful takes"
      shown="{dish.recipe.minutes}"
      entry={entries.cooking}
      on.entry={change_dish(dish.id, it => it.recipe.minutes = value)}
    />
  </Field>
  <Field label="Keeps for" unit="hours" hint="Once it's ready.">
    <EntryField
      inputmode="decimal"
      aria-label="Keeps for"
      shown="{dish.recipe.keeps}"
      entry={entries.keeping}
      on.entry={change_dish(dish.id, it => it.recipe.keeps = value)}
    />
  </Field>
  <label class="no-fire">
    <input
      type="checkbox"
      checked={not dish.recipe.needs_fire}
      on.change={change_dish(dish.id, it => it.recipe.needs_fire = not checked)}
    />
    "Needs no fire"
  </label>
}

view Yield(dish: Dish) {
  recipe = dish.recipe

  <p class="yield">
    "As written, it makes "
    <b>{figures.counted(one * recipe.served_ml() / recipe.portion_ml, "serving")}</b>
    if party.orders.first_where(it => it.dish.id == dish.id) is some(order) {
      ". The party needs {order.servings.with_commas()}, which is "
      <b>"the recipe × {figures.number(needs.scale(one, recipe, order.servings))}"</b>
      "."
    } else {
      ". It isn't being cooked for this party."
    }
  </p>
}
