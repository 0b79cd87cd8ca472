// A recipe's ingredients, and the form that adds one.
import text_search
import unicode
import extra/data_table
import widgets/combobox { Combobox }
import ../parts/controls { RemoveButton }
import ../parts/entries { EntryField }
import ../parts/tables { Named }
import ../party
import ../rules/edits
import ../rules/measures { size_of }
import ../rules/plan { Dish, Ingredient, Line }
import ../rules/typing { write_quantity }
import ./flags { ConversionFlag }
import ./ingredient_dialog { IngredientButton }

pub view RecipeLines(dish: Dish) {
  live columns = [
    data_table.column("name", "Ingredient", sortable: false),
    data_table.column("amount", "After trimming", has_data: false),
    data_table.actions_column("Remove"),
  ]

  live rows = dish.recipe.lines.filter_map(line => Named {
    id: line.id,
    name: (try party.plan.ingredient(line.ingredient_id)).name,
  })

  live table = data_table.table(@rows, row => "{row.id}", @columns, tables.all_rows)

  fn remove(row: Named) {
    party.remove(:line(dish.id, row.id), row.name, it => {
      if edit it.dish(dish.id) is some(found) {
        found.recipe.lines.retain(line => line.id != row.id)
      }
    })
  }

  <data_table.Table
    table={@table}
    label="Recipe"
    class="ledger"
    empty="Add its first ingredient below."
  >
    view cell(row, field) {
      line = dish.recipe.lines.first_where(it => it.id == row.id) else return
      ingredient = party.plan.ingredient(line.ingredient_id) else return
      match field {
        "name" => <IngredientButton ingredient={ingredient}/>
        "amount" => <LineAmount
          key={party.key_of(:line(dish.id, line.id))}
          dish_id={dish.id}
          line={line}
          ingredient={ingredient}
        />
        else => <RemoveButton
          key={party.key_of(:line(dish.id, line.id))}
          what={row.name}
          on.remove={remove(row)}
        />
      }
    }
  </data_table.Table>
  <NewLine dish_id={dish.id}/>
  for line in dish.recipe.lines {
    ingredient = party.plan.ingredient(line.ingredient_id) else continue
    if size_of(ingredient, line.measure) is none {
      <ConversionFlag
        key={(party.key_of(:line(dish.id, line.id)), line.measure)}
        ingredient={ingredient}
        measure={line.measure}
      />
    }
  }
}

view LineAmount(dish_id: Int, line: Line, ingredient: Ingredient) {
  live known = measures.suggestions(ingredient)

  fn change(make_change: fn(edit Line)) {
    party.change([:line(dish_id, line.id)], it => {
      if edit it.line(dish_id, line.id) is some(found) { make_change(edit found) }
    })
  }

  <div class="amount">
    <EntryField
      inputmode="decimal"
      aria-label="Amount of {ingredient.name}"
      shown={write_quantity(line.amount)}
      entry={entries.amount}
      on.entry={change(it => it.amount = value)}
    />
    <select
      aria-label="Measure of {ingredient.name}"
      value={line.measure}
      on.change={change(it => it.measure = copy value)}
    >
      if not @known.has(line.measure) { <option value={line.measure}>{line.measure}</option> }
      for name in @known { <option value={name}>{name}</option> }
    </select>
  </div>
}

view NewLine(dish_id: Int) {
  var name = ""
  var amount = ""
  var measure = ""
  var problem: Text? = none
  live known_measures: List<Text> = if party.plan.ingredient_named(@name) is some(ingredient) {
    measures.suggestions(ingredient)
  } else {
    ["kg", "g", "litre", "ml", "piece"]
  }

  // Returns what's wrong, if the line can't be added.
  fn add() -> Text? {
    (ingredient, measured_in) = (Text(unicode.trim(@name)), Text(unicode.trim(@measure)))
    if ingredient.is_empty() { return "Say which ingredient." }
    how_much = entries.amount.read(@amount) else return entries.amount.help
    if measured_in.is_empty() { return "Say what it's measured in, such as kg or derica." }
    is_added = party.change(
      [:dish(dish_id)],
      it => edits.add_line(edit it, dish_id, ingredient, how_much, measured_in),
    )
    if not is_added { return none }
    (@name, @amount, @measure) = ("", "", "")
    Window.focus("new-ingredient")
    none
  }

  <form on.submit={@problem = add()}>
    <Suggesting
      id="new-ingredient"
      aria-label="New ingredient"
      placeholder="Add an ingredient"
      text={edit @name}
      choices={party.plan.ingredients.map(it => it.name)}
    />
    <input inputmode="decimal" aria-label="New amount" placeholder="Amount" value={edit @amount}/>
    <Suggesting
      aria-label="New measure"
      placeholder="Measure"
      text={edit @measure}
      choices={@known_measures}
    />
    <button class="primary">"Add"</button>
  </form>
  if @problem is some(reason) { <p class="danger" role="alert">{reason}</p> }
}

// A field that suggests from `choices`, but takes anything.
view Suggesting(edit text: Text, choices: [Text], ...Combobox) {
  <Combobox
    text={@text}
    options={choices.filter(it => text_search.contains(it, @text))}
    no_options=""
    on.input={@text = value}
    on.pick={@text = value}
    ...
  >
    view row(choice) { {choice} }
  </Combobox>
}
