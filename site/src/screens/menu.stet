// The first screen: who's coming, and what they'll eat.
import icons { Icon }
import ../parts/controls { Flag }
import ../parts/naming { AddButton, NameField }
import ../party
import ../rules/edits
import ../rules/figures
import ../rules/market
import ./grid { Grid }
import ./guests { Guests }
import ./serving_hour { ServingHour }

pub view Menu() {
  live serving_count = party.orders.sum(order => order.servings)

  <header>
    <hgroup>
      <h1>
        <NameField
          key={party.key_of(:party)}
          aria-label="Name of the party"
          current={party.plan.title}
          on.rename={party.change([:party], it => it.title = copy value)}
        />
      </h1>
      <p class="summary">
        "{party.plan.guest_count().with_noun("guest")} · {@serving_count.with_noun("serving")}"
      </p>
    </hgroup>
    <Outcome/>
  </header>
  <ServingHour/>
  <Guests/>
  <section>
    <hgroup>
      <h2>"Who eats what"</h2>
      <p>
        "Set each course's servings per guest, and score each group's appetite for a dish from 0 to 10. "
        "Tick another dish and it takes its share from the others."
      </p>
    </hgroup>
    <Grid/>
    for at, warning in party.menu_warnings key at { <Flag>{warning}</Flag> }
    <AddButton
      key={party.key_of(:party)}
      class="add-tile"
      question="Add a course"
      example="Small chops"
      taken={party.plan.courses.map(it => it.name)}
      on.add={party.change([:party], it => edits.add_course(edit it, value))}
    >
      "Add a course"
    </AddButton>
  </section>
}

// What the menu comes to, so that she sees the effect of a change without leaving it.
view Outcome() {
  live more = if party.items.all(item => item.is_costed()) { "" } else { " +" }

  <div class="outcome">
    <a href="/?screen=cards">
      <Icon name={icons.flame}/>
      <span><b>{party.potfuls.size.with_noun("potful")}</b>" to cook"</span>
    </a>
    <a href="/?screen=market">
      <Icon name={icons.shopping_basket}/>
      <span><b>"{figures.naira(market.total_cost(party.items))}{@more}"</b>" at market"</span>
    </a>
  </div>
}
