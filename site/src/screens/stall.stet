// What to buy at one stall.
import icons { Icon }
import extra/data_table
import ../parts/tables { Named }
import ../party
import ../rules/buying
import ../rules/figures
import ../rules/market { Item }
import ../rules/plan { Stall }
import ../rules/wording
import ./ingredient_dialog { IngredientButton }

pub view StallList(stall: Stall, items: List<Item>) {
  live columns = [
    data_table.column("name", "Ingredient", sortable: false, cell_class: "wrap"),
    data_table.column("buy", "Buy", cell_class: "wrap", has_data: false),
    data_table.column("needed", "Needed", cell_class: "wrap", has_data: false),
    data_table.column("cost", "Cost", numeric: true, has_data: false),
  ]

  live rows = items.map(item => Named { id: item.ingredient.id, name: item.ingredient.name })
  live table = data_table.table(@rows, row => "{row.id}", @columns, tables.all_rows)

  <section>
    <header>
      <h2>{stall.label}</h2><b class="subtotal">{figures.naira(market.total_cost(items))}</b>
    </header>
    <data_table.Table table={@table} label={stall.label} class="ledger stall" cards={false}>
      view cell(row, field) {
        item = items.first_where(it => it.ingredient.id == row.id) else return
        match field {
          "name" => <Tick key={party.key_of(:ingredient(row.id))} item={item}/>
          "buy" => <Lots item={item}/>
          "needed" => <Working item={item}/>
          else => <Cost item={item}/>
        }
      }
    </data_table.Table>
  </section>
}

view Tick(item: Item) {
  fn tick(is_bought: Bool) {
    ticked_as: Text? = if is_bought { wording.errand(item) } else { none }
    party.change_ingredient(item.ingredient.id, it => it.ticked_as = copy ticked_as)
  }

  <div class="tick">
    <input
      type="checkbox"
      aria-label="Bought {item.ingredient.name}"
      disabled={not item.is_errand()}
      checked={wording.is_ticked(item)}
      on.change={tick(checked)}
    />
    <div>
      <IngredientButton ingredient={item.ingredient}/>
      if item.is_errand()
          and not wording.is_ticked(item)
          and item.ingredient.ticked_as is some(earlier) {
        <small class="warning">"Changed since you ticked {earlier}"</small>
      }
    </div>
  </div>
}

view Lots(item: Item) {
  <ul
    class="lots"
    class.bought={wording.is_ticked(item)}
    aria-label="{item.ingredient.name} to buy"
  >
    for at, lot in item.lots key at {
      <li><MeasureIcon measure={lot.offer.name}/>{wording.lot(lot)}</li>
    }
    if item.lacks_market_measure() {
      <li class="unsure"><Icon name={icons.flag}/>{wording.purchase(item)}</li>
    }
    for total in item.unconverted_totals() key total.measure {
      <li class="unsure">
        <Icon name={icons.flag}/>"{wording.unconverted(total)}, no conversion"
      </li>
    }
    if not item.is_errand() {
      <li class="covered"><Icon name={icons.warehouse}/>"Enough in the store"</li>
    }
  </ul>
}

view MeasureIcon(measure: Str) {
  <Icon
    name={match measure.lower_ascii().words().list().last() else "" {
      "bag" | "sack" => icons.shopping_bag
      "basket" => icons.shopping_basket
      "bucket" | "paint" | "rubber" => icons.paint_bucket
      "derica" | "tin" | "cup" | "mudu" | "congo" => icons.cylinder
      "keg" | "gallon" => icons.barrel
      "bottle" | "litre" | "ltr" => icons.milk
      "bunch" => icons.banana
      "bundle" => icons.leafy_green
      "heap" => icons.mountain
      "tuber" => icons.bean
      "kg" | "kilo" | "kilogram" | "kilogramme" => icons.weight
      else => icons.package
    }}
  />
}

view Working(item: Item) {
  dish_count = Set.of(item.uses.map(it => it.order.dish.id)).size

  <details aria-label="Working for {item.ingredient.name}">
    <summary>
      "{figures.quantity(item.to_buy, item.ingredient.unit)} for {dish_count.with_noun("dish", "dishes")}"
    </summary>
    <ul class="working">
      for at, step in wording.working(item) key at { <li><span>"{step.0} "</span>{step.1}</li> }
    </ul>
  </details>
}

view Cost(item: Item) {
  cost = buying.cost(item.lots)

  <span class="cost" class.warning={not item.is_costed()}>
    if item.is_costed() {
      {figures.naira(cost)}
    } else if cost > 0 {
      "{figures.naira(cost)} +"
    } else {
      "No price"
    }
  </span>
}
