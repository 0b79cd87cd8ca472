import icons { Icon }

pub view RemoveButton(what: Str, on.remove) {
  <button
    type="button"
    class="ghost icon small muted"
    aria-label="Remove {what}"
    data-tip="Remove"
    on.click={on.remove()}
  >
    <Icon name={icons.x}/>
  </button>
}

// Something that she has to see to before the plan can be trusted.
pub view Flag(children: view()) {
  <div class="flag"><Icon name={icons.flag}/><div>children()</div></div>
}

// A label around an input, with its unit inside the box.
pub view Field(label: Str, unit: Str, hint: Str = "", children: view()) {
  <label>
    {label}
    <span class="input">children()<span>{unit}</span></span>
    if hint != "" { <small>{hint}</small> }
  </label>
}
