// The shopping list, stall by stall.
import icons { Icon }
import widgets/toasts
import ../party
import ../rules/edits
import ../rules/figures
import ../rules/market
import ../rules/plan { Stall }
import ../rules/wording
import ./flags { MarketFlags }
import ./stall { StallList }

action copy_list() {
  skip if running

  if await Clipboard.write(wording.message(party.plan.title, party.items)) {
    toasts.show("Copied. You can paste it into a chat.", kind: :success)
  } else {
    toasts.show("This browser wouldn't copy the list.", kind: :error)
  }
}

pub view Shopping() {
  <header>
    <hgroup>
      <h1>"Market list"</h1>
      <p>
        "For {party.plan.title}. Each ingredient is added up across all the dishes, and then rounded up once."
      </p>
    </hgroup>
    if not party.items.is_empty() {
      <div class="row screen-only">
        <button on.click={Window.print()}><Icon name={icons.printer}/>"Print"</button>
        <button class="primary" on.click={copy_list()}>
          <Icon name={icons.clipboard_copy}/>"Copy as a message"
        </button>
      </div>
    }
  </header>
  if party.items.is_empty() {
    <p class="empty">
      "There's nothing to buy until a dish on the menu has guests and ingredients."
    </p>
  } else {
    <Budget key={party.key_of(:party)}/>
  }
  <MarketFlags/>
  for stall in Stall.all {
    items = party.items.filter(item => item.ingredient.stall == stall)
    if not items.is_empty() { <StallList stall={stall} items={items}/> }
  }
}

view Budget() {
  live total = market.total_cost(party.items)
  live uncosted = party.items.count(item => not item.is_costed())
  live guests = party.plan.guest_count()
  live left = party.items.filter(item => item.is_errand() and not wording.is_ticked(item))

  <dl class="stats">
    <div>
      <dt>"Take to market"</dt>
      <dd>{figures.naira(@total)}</dd>
      if @uncosted > 0 {
        <dd class="warning">"and more, for {@uncosted.with_noun("item")} not fully priced"</dd>
      }
    </div>
    if @total.div_round(@guests, :up) is some(each_guest) {
      <div><dt>"For each guest"</dt><dd>{figures.naira(each_guest)}</dd></div>
    }
    <div class="screen-only">
      <dt>"Still to buy"</dt>
      <dd class="left">{figures.naira(market.total_cost(@left))}</dd>
      <dd>
        <span class="left">"{@left.size.with_noun("item")} "</span>
        if party.plan.ingredients.any(it => it.ticked_as is not none) {
          <button class="link" on.click={party.change([:party], edits.clear_ticks)}>
            "Clear the ticks"
          </button>
        }
      </dd>
    </div>
  </dl>
}
