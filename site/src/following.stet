// Keeps a form up to date while it's open, without losing what's been typed.

// The field takes each new `value`, unless the person has made it something else. Without this,
// saving a form would put back whatever another tab had changed since it opened. A form that stays
// open once it's saved says `resumes`, so that it follows again when `value` has caught up.
pub view Follow<T: Copy + Equal + Owned>(edit field: T, value: T, resumes: Bool = false) {
  var last_value = value
  var is_changed = false

  task follow {
    restart on value

    @is_changed = @field != @last_value or (@is_changed and not resumes)
    if not @is_changed { @field = copy value }
    @last_value = copy value
  }
}
