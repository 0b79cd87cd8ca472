// Fields for the names of things. A name can't be blank, or the same as another of its kind.
import icons { Icon }
import unicode
import widgets/dialog
import widgets/toasts
import ../rules/words { is_same_word }

fn objection(name: Str, taken: [Text]) -> Text? {
  if name.is_empty() { return "It needs a name." }
  twin = try taken.first_where(other => is_same_word(other, name))
  "There's already one called {twin}."
}

// A name that's edited where it stands. `taken` may include the name itself.
pub view NameField(current: Text, taken: [Text] = [], on.rename: Text, ...input) {
  fn rename(typed: Str) {
    name = unicode.trim(typed)
    others = taken.filter(other => other != current)
    if objection(name, others) is some(reason) {
      toasts.show(reason, kind: :warning)
    } else {
      on.rename(name)
    }
  }

  <input class="name-field" value={current} on.change={rename(value)} .../>
}

// A button that asks for the name of something new.
pub view AddButton(
  question: Str,
  example: Str,
  taken: [Text],
  on.add: Text,
  children: view(),
  ...button,
) {
  var is_asking = false

  fn add(name: Text) {
    @is_asking = false
    on.add(name)
  }

  <button type="button" on.click={@is_asking = true} ...>
    <Icon name={icons.plus}/>children()
  </button>
  if @is_asking {
    <NameDialog
      question={question}
      example={example}
      taken={taken}
      on.name={add(value)}
      on.close={@is_asking = false}
    />
  }
}

view NameDialog(question: Str, example: Str, taken: [Text], on.name: Text, on.close) {
  var typed = ""
  var problem: Text? = none

  fn submit() {
    name = Text(unicode.trim(@typed))
    @problem = objection(name, taken)
    if @problem is none { on.name(name) }
  }

  <dialog.Dialog aria-label={question} on.close={on.close()}>
    <form on.submit={submit()}>
      <h2>{question}</h2>
      <label>"Name" <input autofocus placeholder="Such as {example}" value={edit @typed}/></label>
      if @problem is some(reason) { <p class="danger" role="alert">{reason}</p> }
      <footer>
        <button type="button" on.click={on.close()}>"Cancel"</button>
        <button class="primary">"Add"</button>
      </footer>
    </form>
  </dialog.Dialog>
}
