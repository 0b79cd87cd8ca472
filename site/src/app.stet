// Party Pots turns a guest list into potfuls and a market list.
import calls { CallError }
import ./frame { Frame, Screen }
import ./screens/kitchen { Kitchen }
import ./screens/menu { Menu }
import ./screens/pot_cards { PotCards }
import ./screens/recipes { Recipes }
import ./screens/shopping { Shopping }
import ./screens/timetable { Timetable }

// The screen is in the query and not the path, so a reload works on a host that only serves files.
view Planner(screen: Screen = :menu, dish: Int? = none) at "/" {
  task start_at_the_top {
    restart on screen

    Window.scroll_to("top")
  }

  <title>"{screen.label} · Party Pots"</title>
  <Frame current={screen}>
    match screen {
      :menu => <Menu/>
      :recipes => <Recipes dish={dish}/>
      :kitchen => <Kitchen/>
      :cards => <PotCards/>
      :timetable => <Timetable/>
      :market => <Shopping/>
    }
  </Frame>
}

view NotFound(error: CallError) at else {
  <title>"Not found · Party Pots"</title>
  <main class="empty">
    <h1>{error.message}</h1>
    <a href="/">"Back to the menu"</a>
  </main>
}
