// Every ingredient, with its measures.
import fields
import extra/data_table
import ../parts/naming { AddButton }
import ../parts/tables
import ../party
import ../rules/edits
import ../rules/figures
import ../rules/measures { size_of }
import ../rules/needs
import ../rules/plan { Ingredient }
import ./ingredient_dialog { IngredientButton }

pub data PantryRow { id: Int, name: Text, stall: Text, trim_loss: Int }
pub PantryRow is fields.Fields

fn add(name: Str) {
  party.change([], it => edits.find_or_add_ingredient(edit it, name))
  if party.plan.ingredient_named(name) is some(added) { ingredient_dialog.open(added.id) }
}

pub view Pantry() {
  var query = tables.all_rows
  live columns = [
    data_table.column("name", "Ingredient"),
    data_table.column("measures", "Measures", cell_class: "wrap", has_data: false),
    data_table.column("stall", "Stall"),
    data_table.column("trim_loss", "Trimming"),
    data_table.column("in_store", "In the store", numeric: true, has_data: false),
  ]

  live rows = party.plan.ingredients.map(it => PantryRow {
    id: it.id,
    name: it.name,
    stall: it.stall.label,
    trim_loss: it.trim_loss,
  })

  live table =
    data_table.table(@rows, row => "{row.id}", @columns, @query, on.query: @query = value)

  <section>
    <header>
      <h2>"Ingredients and measures"</h2>
      <div class="row">
        <data_table.Search table={@table}/>
        <AddButton
          question="Add an ingredient"
          example="Stockfish"
          taken={@rows.map(it => it.name)}
          on.add={add(value)}
        >
          "Add an ingredient"
        </AddButton>
      </div>
    </header>
    <data_table.Table
      table={@table}
      label="Ingredients"
      class="ledger"
      cards={false}
      empty="Ingredients appear here as you write your recipes."
    >
      view cell(row, field) {
        ingredient = party.plan.ingredient(row.id) else return
        match field {
          "name" => <IngredientButton ingredient={ingredient}/>
          "measures" => <MeasureBadges ingredient={ingredient}/>
          "stall" => "{row.stall}"
          "trim_loss" => "{row.trim_loss}%"
          else => "{figures.quantity(needs.millionths(ingredient.in_store), ingredient.unit)}"
        }
      }
    </data_table.Table>
  </section>
}

view MeasureBadges(ingredient: Ingredient) {
  <div class="row" style.--gap="0.3rem">
    for measure in ingredient.measures {
      if size_of(ingredient, measure.name) is some(size) {
        <span class="badge">
          <b>"{measure.name} "</b>{figures.quantity(needs.millionths(size), ingredient.unit)}
        </span>
      } else {
        <span class="badge warning"><b>"{measure.name} "</b>"no conversion"</span>
      }
    }
  </div>
}
