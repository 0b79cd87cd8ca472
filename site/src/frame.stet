// The bar and the navigation around every screen.
import browser
import icons { Icon }
import widgets/dialog
import widgets/shortcuts { Command }
import widgets/toasts
import widgets/tooltips
import ./file_menu { FileMenu, OpenDialog, UnreadableNotice }
import ./party
import ./screens/flags
import ./screens/ingredient_dialog { IngredientDialog }

pub table Screen | label: Str {
  menu           | "Menu"
  recipes        | "Recipes"
  kitchen        | "Kitchen"
  cards          | "Pot cards"
  timetable      | "Timetable"
  market         | "Market"
}

type Shortcut = undo | redo

const commands = [
  Command { id: Shortcut.undo, label: "Undo", keys: "mod+z" },
  Command { id: Shortcut.redo, label: "Redo", keys: "mod+shift+z" },
]

// The browser undoes keystrokes without knowing that the page has since replaced a field's text, as
// it does when an entry is refused or tidied. That would run the two texts together, so its undo is
// turned off, whether it comes from a key or a menu.
task stop_undo_in_fields {
  document.on_beforeinput(event => {
    if event.input_type is "historyUndo" | "historyRedo" { event.prevent_default() }
  })
}

pub view Frame(current: Screen, children: view()) {
  var listener = shortcuts.Listener()

  <div
    id="top"
    class="shell"
    on.keydown={if @listener.press(event, commands) is some(shortcut) { run(shortcut) }}
  >
    <header>
      <a class="brand" href="/"><Icon name={icons.cooking_pot}/>"Party Pots"</a>
      <nav>
        for screen in Screen.all {
          <NavLink screen={screen} is_current={screen == current}/>
        }
      </nav>
      <div class="row tools screen-only">
        <button
          class="ghost icon"
          aria-label="Undo"
          data-tip="Undo"
          disabled={not party.can_undo}
          on.click={run(:undo)}
        >
          <Icon name={icons.undo_2}/>
        </button>
        <button
          class="ghost icon"
          aria-label="Redo"
          data-tip="Redo"
          disabled={not party.can_redo}
          on.click={run(:redo)}
        >
          <Icon name={icons.redo_2}/>
        </button>
        <FileMenu/>
      </div>
    </header>
    <main class="flow">
      <UnreadableNotice/>
      children()
    </main>
    <IngredientDialog/>
    <OpenDialog/>
    <dialog.ConfirmDialog/>
    <toasts.ToastList/>
    <tooltips.Tooltips/>
  </div>
}

view NavLink(screen: Screen, is_current: Bool) {
  (icon, flag_count) = match screen {
    :menu => (icons.users, Int(party.menu_warnings.size))
    :recipes => (icons.book_open, 0)
    :kitchen => (icons.cooking_pot, 0)
    :cards => (icons.flame, Int(party.pot_warnings.size))
    :timetable => (icons.clock, 0)
    :market => (icons.shopping_basket, Int(flags.count))
  }

  <a href="/?screen={screen.name}" aria-current={if is_current { "page" }}>
    <Icon name={icon}/>
    {screen.label}
    if flag_count > 0 {
      <span class="flag-count" role="img" aria-label="with {flag_count.with_noun("flag")}">
        {flag_count}
      </span>
    }
  </a>
}

fn run(shortcut: Shortcut) {
  match shortcut {
    :undo => party.step_back()
    :redo => party.step_forward()
  }
}
