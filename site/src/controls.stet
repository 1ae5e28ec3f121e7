// Small controls that several parts of the page use.
import icons { Icon }
import time
import ./counts { TypedQuote, count_text, read_count }
import ./following { Follow }
import ./rules/plan { date_of, max_days }
import ./words

// A button that shows only an icon, and has its label as a tooltip.
pub view IconButton(icon: icons.Drawing, label: Str, ...button) {
  <button class="icon ghost small" aria-label={label} data-tip={label} ...>
    <Icon name={icon}/>
  </button>
}

// The hint is kept outside the label, so that it isn't read out as part of the field's name.
pub view Field(label: Str, hint: Str, children: view()) {
  <div class="field"><label>{label} children()</label><small class="muted">{hint}</small></div>
}

// Its bounds are those of a Day.
pub view DateInput(edit date: time.Date?, ...input) {
  <input type="date" min="2000-01-01" max="2199-12-31" value={edit @date} .../>
}

// A date that has to be given. It follows `day` until she changes it, as Follow describes.
pub view DateField(label: Str, edit date: time.Date?, day: Int, resumes: Bool = false) {
  <Follow field={edit @date} value={date_of(day)} resumes={resumes}/>
  <label>{label} <DateInput required date={edit @date}/></label>
}

pub view DaysField(id: Literal, label: Str, hint: Str, edit typed: Text, ...input) {
  live is_refused = read_count(@typed) is none

  <div>
    <Field label={label} hint={hint}>
      <input
        id={id}
        inputmode="numeric"
        aria-invalid={@is_refused}
        aria-describedby="{id}-advice"
        value={edit @typed}
        ...
      />
    </Field>
    <small id="{id}-advice" class="field-error" hidden={not @is_refused}>
      "Give a whole number of days, from 0 to {max_days}."
    </small>
  </div>
}

// For a form that's sent while it can't be saved. It does nothing if no count is the reason.
pub fn focus_refused_count() { Window.focus_match("input[aria-invalid=true]", 0) }

// A quote's three fields, and why they can't be saved if they're out of order. Each follows its own
// part of `stored` until she changes it. `hint` and the other attributes are for "Days it takes".
pub view QuoteFields(edit typed: TypedQuote, stored: TypedQuote, hint: Str, ...input) {
  live blank_means = count_text(read_count(@typed.takes).map(count => count.days else 0))

  <Follow field={edit @typed.takes} value={stored.takes}/>
  <Follow field={edit @typed.quickest} value={stored.quickest}/>
  <Follow field={edit @typed.slowest} value={stored.slowest}/>
  <DaysField
    id="takes"
    label="Days it takes"
    hint={hint}
    placeholder="0"
    typed={edit @typed.takes}
    ...
  />
  <div class="pair">
    <DaysField
      id="quickest"
      label="At quickest"
      hint="Optional"
      placeholder={@blank_means}
      typed={edit @typed.quickest}
    />
    <DaysField
      id="slowest"
      label="At slowest"
      hint="Optional"
      placeholder={@blank_means}
      typed={edit @typed.slowest}
    />
  </div>
  if @typed.read() is :out_of_order(why, takes) {
    <output class="refusal">{words.disorder(why, takes)}</output>
  }
}
