// The card that a cook is handed for one potful.
import icons { Icon }
import ../party
import ../rules/figures
import ../rules/measures
import ../rules/rounding { Measured }
import ../rules/potfuls { Potful }
import ./pot_drawing { PotDrawing }
import ./times { CardTimes }

pub view PotCard(potful: Potful, lines: [Measured]) {
  (dish, batch) = (potful.order.dish, potful.batch)

  <article class="card pot-card dish-{dish.color()}" aria-label="{dish.name} {potful.number}">
    <header>
      <h3>{dish.name}</h3>
      <span class="badge">"{potful.number} of {potful.total}"</span>
    </header>
    <CardTimes potful={potful}/>
    <div class="vessel">
      <PotDrawing
        pot={batch.pot}
        percent_full={potful.percent_full()}
        is_on_fire={dish.recipe.needs_fire}
      />
      <ul class="facts">
        <li><b class="servings">{batch.servings.with_noun("serving")}</b></li>
        <li><b>{batch.pot_name()}</b></li>
        <li class="muted">
          "{figures.number(potful.litres())} of {figures.counted(potful.pot_litres(), "litre")}"
        </li>
        <li class="muted">"Serve {dish.recipe.portion_ml} ml each"</li>
      </ul>
    </div>
    <ul class="lines">
      for line in lines key line.use.line.id { <CardLine line={line}/> }
      if dish.recipe.lines.is_empty() {
        <li class="warning">"Its recipe has no ingredients yet."</li>
      }
    </ul>
  </article>
}

// An amount in her own measure stays in it, with the weight beside them for a cook who has scales.
view CardLine(line: Measured) {
  ingredient = party.plan.ingredient(line.use.line.ingredient_id) else return
  measure = line.use.line.measure
  as_written = match line.precision {
    :exact => figures.counted(line.amount, measure)
    :quarters | :wholes => figures.in_quarters(line.amount, measure)
  }

  <li>
    <span>"{ingredient.name} "</span>
    match line.quantity(ingredient) {
      none => {
        <small class="warning"><Icon name={icons.flag}/>"no conversion "</small>
        <b>{as_written}</b>
      }
      some(quantity) => if measures.standard_size(measure, ingredient.unit) is none {
        if quantity != line.amount {
          <small class="muted">"{figures.quantity(quantity, ingredient.unit)} "</small>
        }
        <b>{as_written}</b>
      } else {
        <b>{figures.quantity(quantity, ingredient.unit)}</b>
      }
    }
  </li>
}
