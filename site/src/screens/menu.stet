// The first screen: who's coming, and what they'll eat.
import ../frame { Frame }
import ../party
import ./grid { Grid }

view Menu() at "/" in Frame {
  live serving_count = party.orders.sum(order => order.servings)

  <title>"Menu · Party Pots"</title>
  <header>
    <hgroup>
      <h1>{party.plan.title}</h1>
      <p class="summary">
        "{party.plan.guest_count().with_noun("guest")} · {@serving_count.with_noun("serving")}"
      </p>
    </hgroup>
  </header>
  <section>
    <hgroup>
      <h2>"Who eats what"</h2>
      <p>
        "Set each course's servings per guest, and score each group's appetite for a dish from 0 to 10. "
        "Tick another dish and it takes its share from the others."
      </p>
    </hgroup>
    <Grid/>
  </section>
}
