// Small controls that several parts of the page use.
import icons { Icon }

// A button that shows only an icon, and has its label as a tooltip.
pub view IconButton(icon: icons.Drawing, label: Str, ...button) {
  <button class="icon ghost small" aria-label={label} data-tip={label} ...>
    <Icon name={icon}/>
  </button>
}

// The hint is kept outside the label, so that it isn't read out as part of the field's name.
pub view Field(label: Str, hint: Str, children: view()) {
  <div class="field"><label>{label} children()</label><small class="muted">{hint}</small></div>
}
