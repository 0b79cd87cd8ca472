// A card for each potful, in the order that they go on the fire.
import icons { Icon }
import ../parts/controls { Flag }
import ../party
import ./pot_card { PotCard }

pub view Cooking() {
  live last_round = party.potfuls.filter_map(it => it.batch.round()).max() else 0

  <header>
    <hgroup>
      <h1>"Pot cards"</h1>
      <p class="summary">
        "{party.potfuls.size.with_noun("potful")} in {@last_round.with_noun("round")} for {party.plan.title}. "
        "Amounts are after trimming, and the dashed line is as full as a pot may get."
      </p>
    </hgroup>
    <button
      class="primary screen-only"
      disabled={party.potfuls.is_empty()}
      on.click={Window.print()}
    >
      <Icon name={icons.printer}/>"Print"
    </button>
  </header>
  for at, warning in party.pot_warnings key at { <Flag>{warning}</Flag> }
  if party.orders.is_empty() {
    <p class="empty">"There's nothing to cook yet." <a href="/">"Add guests and dishes"</a></p>
  }
  for round in 1..=@last_round {
    <section aria-label="Round {round}">
      <hgroup>
        <h2>"Round {round}"</h2>
        <p>
          if round == 1 {
            "These can all go on the fire together."
          } else {
            "Each goes on when its pot is empty and washed."
          }
        </p>
      </hgroup>
      <div class="pot-cards">
        for potful in party.potfuls
            if potful.batch.round() == round
            key (potful.order.dish.id, potful.number) {
          <PotCard potful={potful}/>
        }
      </div>
    </section>
  }
}
