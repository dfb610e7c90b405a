// What the forms share.
import widgets/dialog

// An input and its label. If what's typed is refused, Stet puts the reason after the label, inside
// the div.
pub view Field(label: Str, ...input) {<div><label>{label} <input .../></label></div>}

pub view FormDialog(title: Str, on.close, children: view()) {
  var has_entries = false

  // Unlike Cancel, Escape or a click outside may be a slip.
  fn dismiss() {
    if @has_entries and not await confirm_discard() { return }
    await on.close()
  }

  <dialog.Dialog aria-label={title} on.close={await dismiss()}>
    <div class="stack" on.input={@has_entries = true}>
      <h2>{title}</h2>
      children()
    </div>
  </dialog.Dialog>
}

fn confirm_discard() -> Bool {
  question = "Discard what you've entered?"
  await dialog.confirm(question, accept: "Discard", decline: "Keep editing", is_destructive: true)
}

pub view FormButtons(submit: Str, on.cancel, children: view()) {
  <footer>
    <button class="primary">{submit}</button>
    <button type="button" on.click={on.cancel()}>"Cancel"</button>
    children()
  </footer>
}
