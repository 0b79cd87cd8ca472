// An ingredient's own measures, with what each holds and costs.
import extra/data_table
import ../parts/controls { RemoveButton }
import ../parts/entries { EntryField }
import ../parts/naming { AddButton, NameField }
import ../parts/tables { Named }
import ../party { change_ingredient }
import ../rules/edits
import ../rules/measures { size_of, standard_size }
import ../rules/plan { Ingredient, Measure }
import ../rules/targets { Target }
import ../rules/typing { write_quantity }

pub view MeasureTable(ingredient: Ingredient) {
  live columns = [
    data_table.column("name", "Measure", sortable: false),
    data_table.column("size", "Holds", has_data: false),
    data_table.column("is_sold", "For sale", has_data: false),
    data_table.column("price", "Price", has_data: false),
    data_table.actions_column("Remove"),
  ]

  live rows = ingredient.measures.map(it => Named { id: it.id, name: it.name })
  live table = data_table.table(@rows, row => "{row.id}", @columns, tables.all_rows)

  <data_table.Table
    table={@table}
    label="Measures"
    class="ledger"
    empty="Add a measure that it's sold in, such as a bag or a kg."
  >
    view cell(row, field) {
      measure = ingredient.measures.first_where(it => it.id == row.id) else return
      <MeasureCell
        key={party.key_of(:measure(ingredient.id, measure.id))}
        ingredient={ingredient}
        measure={measure}
        field={field}
      />
    }
  </data_table.Table>
  <AddButton
    question="Add a measure"
    example="basket"
    taken={@rows.map(it => it.name)}
    on.add={change_ingredient(ingredient.id, it => edits.add_market_measure(edit it, value))}
  >
    "Add a measure"
  </AddButton>
}

view MeasureCell(ingredient: Ingredient, measure: Measure, field: Str) {
  live target = Target.measure(ingredient.id, measure.id)

  fn change(make_change: fn(edit Measure)) {
    party.change([@target], it => {
      if edit it.measure(ingredient.id, measure.id) is some(found) { make_change(edit found) }
    })
  }

  fn remove() {
    party.remove(@target, measure.name, it => {
      if edit it.ingredient(ingredient.id) is some(found) {
        found.measures.retain(other => other.id != measure.id)
      }
    })
  }

  match field {
    "name" => <NameField
      aria-label="Name of {measure.name}"
      current={measure.name}
      taken={ingredient.measures.map(it => it.name)}
      on.rename={party.change(
        [@target],
        it => edits.rename_measure(edit it, ingredient.id, measure.name, value),
      )}
    />
    "size" => <span class="input">
      <EntryField
        inputmode="decimal"
        aria-label="Size of {measure.name}"
        placeholder="?"
        disabled={standard_size(measure.name, ingredient.unit) is not none}
        shown={size_of(ingredient, measure.name).map(size => write_quantity(size)) else ""}
        entry={entries.amount}
        on.entry={change(it => it.size = value)}
      />
      <span>{ingredient.unit.label}</span>
    </span>
    "is_sold" => <input
      type="checkbox"
      aria-label="For sale by the {measure.name}"
      checked={measure.is_sold}
      on.change={change(it => it.is_sold = checked)}
    />
    "price" => <span class="input">
      <span>"₦"</span>
      <input
        inputmode="numeric"
        aria-label="Price of {measure.name}"
        disabled={not measure.is_sold}
        value={measure.price}
        on.change={change(it => it.price = value)}
      />
    </span>
    else => <RemoveButton what={measure.name} on.remove={remove()}/>
  }
}
