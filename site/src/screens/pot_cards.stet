// A card for each potful, in the order that they go on the fire.
import icons { Icon }
import ../parts/controls { Flag }
import ../party
import ../rules/cards { Card }
import ./pot_card { PotCard }
import ./serving_hour { ServingHour }
import ./times { DaySummary }

pub view PotCards() {
  live last_round = party.potfuls.filter_map(it => it.batch.round()).max() else 0

  <header>
    <hgroup>
      <h1>"Pot cards"</h1>
      <p class="summary">
        if party.day is some(day) {
          <DaySummary day={day}/>
        } else {
          "{party.potfuls.size.with_noun("potful")} in {@last_round.with_noun("round")} for {party.plan.title}. "
        }
        "Amounts are after trimming, and the dashed line is as full as a pot may get."
      </p>
    </hgroup>
    <button
      class="primary screen-only"
      disabled={party.potfuls.is_empty()}
      on.click={Window.print()}
    >
      <Icon name={icons.printer}/>"Print"
    </button>
  </header>
  <ServingHour/>
  for at, warning in party.pot_warnings key at { <Flag>{warning}</Flag> }
  if party.orders.is_empty() {
    <p class="empty">"There's nothing to cook yet." <a href="/">"Add guests and dishes"</a></p>
  }
  if party.day is none {
    <Rounds last_round={@last_round}/>
  } else if not party.potfuls.is_empty() {
    <section>
      <h2 class="sr-only">"In order of starting"</h2>
      <Cards cards={party.pot_cards}/>
    </section>
  }
}

view Rounds(last_round: Int) {
  for round in 1..=last_round {
    <section aria-label="Round {round}">
      <hgroup>
        <h2>"Round {round}"</h2>
        <p>
          if round == 1 {
            "These can all go on the fire together."
          } else {
            "Each goes on when its pot is empty and washed."
          }
        </p>
      </hgroup>
      <Cards cards={party.pot_cards.filter(it => it.potful.batch.round() == round)}/>
    </section>
  }
}

view Cards(cards: [Card]) {
  <div class="pot-cards">
    for card in cards key (card.potful.order.dish.id, card.potful.number) {
      <PotCard potful={card.potful} lines={card.lines}/>
    }
  </div>
}
