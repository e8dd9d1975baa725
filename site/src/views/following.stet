// Keeps a field of an open form in step with what's saved, until it's changed in the form. Without
// this, saving the form would put back what another tab has changed since it was opened.
pub view Follow<T: Equal + Copy + Owned>(saved: T, edit field: T) {
  var seen = saved

  task catch_up {
    restart on saved

    if @field == @seen { @field = saved }
    @seen = saved
  }
}
