// The bar and the navigation around every screen.
import icons { Icon }
import router
import widgets/shortcuts { Command }
import widgets/toasts
import widgets/tooltips
import ./party
import ./screens/ingredient_dialog { IngredientDialog }

type Shortcut = undo | redo

const commands = [
  Command { id: Shortcut.undo, label: "Undo", keys: "mod+z" },
  Command { id: Shortcut.redo, label: "Redo", keys: "mod+shift+z" },
]

pub view Frame(children: view()) {
  var listener = shortcuts.Listener()

  <div
    class="shell"
    on.keydown={if @listener.press(event, commands) is some(shortcut) { run(shortcut) }}
  >
    <header>
      <a class="brand" href="/"><Icon name={icons.cooking_pot}/>"Party Pots"</a>
      <nav>
        <NavLink screen="" flags={party.menu_warnings.size}>
          <Icon name={icons.users}/>"Menu"
        </NavLink>
        <NavLink screen="kitchen"><Icon name={icons.cooking_pot}/>"Kitchen"</NavLink>
        <NavLink screen="cards" flags={party.pot_warnings.size}>
          <Icon name={icons.flame}/>"Pot cards"
        </NavLink>
        <NavLink screen="market"><Icon name={icons.shopping_basket}/>"Market"</NavLink>
      </nav>
      <div class="row tools screen-only">
        <button
          class="ghost icon"
          aria-label="Undo"
          data-tip="Undo"
          disabled={not party.can_undo}
          on.click={run(:undo)}
        >
          <Icon name={icons.undo_2}/>
        </button>
        <button
          class="ghost icon"
          aria-label="Redo"
          data-tip="Redo"
          disabled={not party.can_redo}
          on.click={run(:redo)}
        >
          <Icon name={icons.redo_2}/>
        </button>
      </div>
    </header>
    <main class="flow">children()</main>
    <IngredientDialog/>
    <toasts.ToastList/>
    <tooltips.Tooltips/>
  </div>
}

view NavLink(screen: Str, flags: Int = 0, children: view()) {
  address: Href = if screen == "" { "/" } else { "/{screen}" }

  <a href={address} aria-current={if (router.segments().first() else "") == screen { "page" }}>
    children()
    if flags > 0 {
      <span class="flag-count" role="img" aria-label="with {flags.with_noun("flag")}">{flags}</span>
    }
  </a>
}

fn run(shortcut: Shortcut) {
  match shortcut {
    :undo => party.step_back()
    :redo => party.step_forward()
  }
}
