// What the kitchen can have cooking at once, and how soon a pot can be used again.
import ../parts/controls { Field }
import ../parts/ranges { RangeField }
import ../party

pub view Fires() {
  <section key={party.key_of(:kitchen)}>
    <h2>"Fires and washing"</h2>
    <div class="figures">
      <Field label="Fires" unit="fires" hint="Any pot or pan goes on any fire.">
        <RangeField
          inputmode="numeric"
          aria-label="Fires"
          shown="{party.plan.fires}"
          range={ranges.fires}
          on.figure={party.change([:kitchen], it => it.fires = value)}
        />
      </Field>
      <Field label="Emptying and washing a pot" unit="minutes" hint="Between any two potfuls.">
        <RangeField
          inputmode="numeric"
          aria-label="Emptying and washing a pot"
          shown="{party.plan.washing}"
          range={ranges.washing}
          on.figure={party.change([:kitchen], it => it.washing = value)}
        />
      </Field>
    </div>
  </section>
}
