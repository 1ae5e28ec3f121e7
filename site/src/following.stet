// Keeps a form up to date while it's open, without losing what's been typed.

// The field takes each new `value`, unless the person has made it something else. Without this,
// saving a form would put back whatever another tab had changed since it opened.
pub view Follow<T: Copy + Equal + Owned>(edit field: T, value: T) {
  var last_value = value

  task follow {
    restart on value

    if @field == @last_value { @field = copy value }
    @last_value = copy value
  }
}
