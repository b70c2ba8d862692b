// Steers Stet's banner, which quotes text that "may not have been saved".
//
// Stet takes whatever is typed for unsaved until its form is saved or reset, and quotes it if its
// field goes away before then. It doesn't compare the text with what's saved, and it only looks in
// fields. A form that sends its fields once needs nothing from here. Otherwise, one that:
//
// - edits something that's saved, in a dialog, gives each field `unquoted_if_saved`.
// - edits something that's saved, on a screen, resets itself when all of it is as saved, and calls
//   `restore_caret`. LimitsForm shows how. `unquoted_if_saved` won't do there, since it also stops
//   typing from coming back after a reload.
// - holds entries that aren't in a field, such as chips, draws `AlsoQuoted` for them. A field whose
//   text becomes such an entry takes `unquoted_if`, or that text would count as lost.
// - can be refused with a warning and then saved, asks with `SaveAnyway`.
//
// Stet documents none of this, so run src/lost_text.tests first after an upgrade.
import form_state
import widgets/dialog

// A field's `form-value`. Stet doesn't quote a field that has one.
pub fn unquoted_if(is_safe: Bool) -> Text? {
  if is_safe { "" } else { none }
}

// The same, for a field that's safe while it's as saved.
pub fn unquoted_if_saved<T: Equal>(typed: T?, saved: T?) -> Text? { unquoted_if(typed == saved) }

// A reset sends the caret to the end. A field's `on.input` calls this to put it back.
pub fn restore_caret(field_id: Str, text: Str, selection: (Int, Int)?) {
  if selection is some((_, caret)) { Window.place_caret(field_id, text.first_bytes(caret)) }
}

// Enters text in a field that nobody sees, so that it's quoted with the rest of its form.
pub view AlsoQuoted(form_id: HtmlName, name: HtmlName, text: Text) {
  task enter_text {
    restart on text

    await form_state.enter(form_id, name, text)
  }

  // allow(a11y): it's never shown.
  <input name={name} hidden/>
}

// Once a call has been refused, Stet takes that press's text for unsaved, even if its handler goes
// on to save it. So accepting sends the form afresh, which `dialog.confirm` can't do. Give this the
// form's id as `form`, and a `name` and `value` that say that the warning was accepted.
pub view SaveAnyway(title: Str, detail: Str, on.decline, ...button) {
  <dialog.AlertDialog
    class="confirm"
    aria-labelledby="warning-title"
    aria-describedby="warning-detail"
    on.close={on.decline()}
  >
    <h2 id="warning-title">{title}</h2>
    <p id="warning-detail">{detail}</p>
    <footer>
      <button type="button" autofocus on.click={on.decline()}>"Don't save"</button>
      <button class="primary" ...>"Save anyway"</button>
    </footer>
  </dialog.AlertDialog>
}
