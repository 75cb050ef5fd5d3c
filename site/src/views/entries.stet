// A field reports what was typed in it when the focus leaves. A finger's press and printing both
// come sooner than that, and may take the field away or put another value in it.

// A field needs an id to be reported. A file that's reported again would be opened again.
const typed_in = "input[id]:focus:not([type=file])"

// Has the field that's being typed in report its entry now.
pub fn finish() {
  for (id, _) in Window.find(typed_in, "id") { Window.report_change(id) }
}

task finish_at_each_press {
  loop {
    await Window.wait_for_press_outside(typed_in)
    finish()
  }
}
