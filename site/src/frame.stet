// The bar and the navigation around every screen.
import icons { Icon }
import widgets/shortcuts { Command }
import widgets/toasts
import widgets/tooltips
import ./party

type Shortcut = undo | redo

const commands = [
  Command { id: Shortcut.undo, label: "Undo", keys: "mod+z" },
  Command { id: Shortcut.redo, label: "Redo", keys: "mod+shift+z" },
]

pub view Frame(children: view()) {
  var listener = shortcuts.Listener()

  <div
    class="shell"
    on.keydown={if @listener.press(event, commands) is some(shortcut) { run(shortcut) }}
  >
    <header>
      <a class="brand" href="/"><Icon name={icons.cooking_pot}/>"Party Pots"</a>
      <div class="row tools">
        <button
          class="ghost icon"
          aria-label="Undo"
          data-tip="Undo"
          disabled={not party.can_undo}
          on.click={run(:undo)}
        >
          <Icon name={icons.undo_2}/>
        </button>
        <button
          class="ghost icon"
          aria-label="Redo"
          data-tip="Redo"
          disabled={not party.can_redo}
          on.click={run(:redo)}
        >
          <Icon name={icons.redo_2}/>
        </button>
      </div>
    </header>
    <main class="flow">children()</main>
    <toasts.ToastList/>
    <tooltips.Tooltips/>
  </div>
}

fn run(shortcut: Shortcut) {
  match shortcut {
    :undo => party.step_back()
    :redo => party.step_forward()
  }
}
