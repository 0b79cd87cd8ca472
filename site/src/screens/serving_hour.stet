// The hour that the cooking day works back from.
import widgets/toasts
import ../party
import ../rules/clock
import ../rules/plan { TimeOfDay }

fn set(hour: TimeOfDay?) { party.change([:serving_hour], it => it.serving_hour = hour) }

// The browser's own time field would save at each key, and clear the hour while it's half typed.
fn save_typed(text: Str) {
  if text.is_blank() {
    set(none)
  } else if clock.read_time(text) is some(hour) {
    set(hour)
  } else {
    toasts.show("Enter a time from 12:00 am to 11:59 pm, such as 2:30 pm or 14:30.", kind: :warning)
  }
}

pub view ServingHour() {
  <div key={party.key_of(:party)} class="row serving-hour screen-only">
    <label>
      "Serving hour"
      <input
        placeholder="Such as 2:00 pm"
        value={if party.plan.serving_hour is some(hour) { clock.time(hour) } else { "" }}
        on.change={save_typed(value)}
      />
    </label>
    if party.plan.serving_hour is none {
      <span class="muted">"Give a serving hour, and each potful gets a fire and a time."</span>
    } else {
      <button class="ghost" aria-label="Clear the serving hour" on.click={set(none)}>
        "Clear"
      </button>
    }
  </div>
}
