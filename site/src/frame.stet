// The bar and the navigation around every screen.
import icons { Icon }
import router
import widgets/dialog
import widgets/shortcuts { Command }
import widgets/toasts
import widgets/tooltips
import ./file_menu { FileMenu, OpenDialog }
import ./parts/controls { Flag }
import ./party
import ./screens/flags
import ./screens/ingredient_dialog { IngredientDialog }

type Shortcut = undo | redo

const commands = [
  Command { id: Shortcut.undo, label: "Undo", keys: "mod+z" },
  Command { id: Shortcut.redo, label: "Redo", keys: "mod+shift+z" },
]

pub view Frame(children: view()) {
  var listener = shortcuts.Listener()

  <div
    class="shell"
    on.keydown={if @listener.press(event, commands) is some(shortcut) { run(shortcut) }}
  >
    <header>
      <a class="brand" href="/"><Icon name={icons.cooking_pot}/>"Party Pots"</a>
      <nav>
        <NavLink screen="" flag_count={party.menu_warnings.size}>
          <Icon name={icons.users}/>"Menu"
        </NavLink>
        <NavLink screen="recipes"><Icon name={icons.book_open}/>"Recipes"</NavLink>
        <NavLink screen="kitchen"><Icon name={icons.cooking_pot}/>"Kitchen"</NavLink>
        <NavLink screen="cards" flag_count={party.pot_warnings.size}>
          <Icon name={icons.flame}/>"Pot cards"
        </NavLink>
        <NavLink screen="market" flag_count={flags.count}>
          <Icon name={icons.shopping_basket}/>"Market"
        </NavLink>
      </nav>
      <div class="row tools screen-only">
        <button
          class="ghost icon"
          aria-label="Undo"
          data-tip="Undo"
          disabled={not party.can_undo}
          on.click={run(:undo)}
        >
          <Icon name={icons.undo_2}/>
        </button>
        <button
          class="ghost icon"
          aria-label="Redo"
          data-tip="Redo"
          disabled={not party.can_redo}
          on.click={run(:redo)}
        >
          <Icon name={icons.redo_2}/>
        </button>
        <FileMenu/>
      </div>
    </header>
    <main class="flow">
      if party.is_unreadable {
        <Flag>"The plan saved in this browser couldn't be read, so this is the example."</Flag>
      }
      children()
    </main>
    <IngredientDialog/>
    <OpenDialog/>
    <dialog.ConfirmDialog/>
    <toasts.ToastList/>
    <tooltips.Tooltips/>
  </div>
}

view NavLink(screen: Str, flag_count: Int = 0, children: view()) {
  address: Href = if screen == "" { "/" } else { "/{screen}" }

  <a href={address} aria-current={if (router.segments().first() else "") == screen { "page" }}>
    children()
    if flag_count > 0 {
      <span class="flag-count" role="img" aria-label="with {flag_count.with_noun("flag")}">
        {flag_count}
      </span>
    }
  </a>
}

fn run(shortcut: Shortcut) {
  match shortcut {
    :undo => party.step_back()
    :redo => party.step_forward()
  }
}
