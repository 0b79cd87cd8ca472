// Party Pots turns a guest list into potfuls and a market list.
import calls { CallError }
import ./frame { Frame }
import ./screens/cooking
import ./screens/kitchen
import ./screens/menu
import ./screens/recipes
import ./screens/shopping

view NotFound(error: CallError) at else in Frame {
  <title>"Not found · Party Pots"</title>
  <div class="empty">
    <h1>{error.message}</h1>
    <a href="/">"Back to the menu"</a>
  </div>
}
