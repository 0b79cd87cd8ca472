// What the kitchen can have cooking at once, and how soon a pot can be used again.
import ../parts/controls { Field }
import ../parts/entries { EntryField }
import ../party

pub view Fires() {
  <section key={party.key_of(:kitchen)}>
    <h2>"Fires and washing"</h2>
    <div class="figures">
      <Field label="Fires" unit="fires" hint="Any pot or pan goes on any fire.">
        <EntryField
          inputmode="numeric"
          aria-label="Fires"
          shown="{party.plan.fires}"
          entry={entries.fires}
          on.entry={party.change([:kitchen], it => it.fires = value)}
        />
      </Field>
      <Field label="Emptying and washing a pot" unit="minutes" hint="Between any two potfuls.">
        <EntryField
          inputmode="numeric"
          aria-label="Emptying and washing a pot"
          shown="{party.plan.washing}"
          entry={entries.washing}
          on.entry={party.change([:kitchen], it => it.washing = value)}
        />
      </Field>
    </div>
  </section>
}
