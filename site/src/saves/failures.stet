// The saves that the browser has refused, which the page has to point out.

pub type Save = settings | saved_game | my_creeks

var failed: List<Save> = []

pub var count = 0
pub live need_pointing_out = not @failed.is_empty()

// A save that works also has the changes of any earlier one of its kind that didn't.
pub fn report(save: Save, has_failed: Bool) {
  @failed.retain(other => other != save)
  if has_failed {
    @failed.push(save)
    @count += 1
  }
}

pub fn dismiss() { @failed.clear() }
