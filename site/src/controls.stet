// Small controls that several parts of the page use.
import icons { Icon }
import ./rules/plan { Days, max_days }
import ./words

// A button that shows only an icon, and has its label as a tooltip.
pub view IconButton(icon: icons.Drawing, label: Str, ...button) {
  <button class="icon ghost small" aria-label={label} data-tip={label} ...>
    <Icon name={icon}/>
  </button>
}

// The hint is kept outside the label, so that it isn't read out as part of the field's name.
pub view Field(label: Str, hint: Str, children: view()) {
  <div class="field"><label>{label} children()</label><small class="muted">{hint}</small></div>
}

// Text that isn't a count stops the form. The browser would only say "This isn't valid", so its
// bubble is held back, and controls.css shows this view's own sentence.
pub view DaysField(id: Literal, label: Str, hint: Str, edit days: Days?, ...input) {
  <div class="days">
    <Field label={label} hint={hint}>
      <input
        id={id}
        inputmode="numeric"
        aria-describedby="{id}-advice"
        value={edit @days}
        on.invalid.prevent={Window.focus(id)}
        ...
      />
    </Field>
    <small id="{id}-advice" class="field-error">
      "Give a whole number of days, from 0 to {max_days}."
    </small>
  </div>
}

// The two ends of a range around `takes`, and why they can't be saved if they're out of order.
pub view RangeFields(edit quickest: Days?, takes: Days, edit slowest: Days?) {
  <div class="pair">
    <DaysField
      id="quickest"
      label="At quickest"
      hint="Optional"
      placeholder="{takes}"
      days={edit @quickest}
    />
    <DaysField
      id="slowest"
      label="At slowest"
      hint="Optional"
      placeholder="{takes}"
      days={edit @slowest}
    />
  </div>
  if words.disorder(@quickest, takes, @slowest) is some(reason) {
    <output class="refusal">{reason}</output>
  }
}
