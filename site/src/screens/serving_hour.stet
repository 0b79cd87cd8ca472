// The hour that the cooking day works back from.
import ../parts/entries { EntryField }
import ../party
import ../rules/clock
import ../rules/plan { TimeOfDay }

fn set(hour: TimeOfDay?) { party.change([:serving_hour], it => it.serving_hour = hour) }

// The browser's own time field would save at each key, and clear the hour while it's half typed.
pub view ServingHour() {
  <div key={party.key_of(:party)} class="row serving-hour screen-only">
    <label>
      "Serving hour"
      <EntryField
        placeholder="Such as 2:00 pm"
        shown={if party.plan.serving_hour is some(hour) { clock.time(hour) } else { "" }}
        entry={entries.serving_hour}
        on.entry={set(value)}
      />
    </label>
    if party.plan.serving_hour is none {
      <span class="muted">"Give a serving hour, and each potful gets a fire and a time."</span>
    } else {
      <button class="ghost" aria-label="Clear the serving hour" on.click={set(none)}>
        "Clear"
      </button>
    }
  </div>
}
