// The dialog in which a lab asks another to stand by. Both a suggested partner and a proposal open
// it.
import widgets/dialog
import widgets/toasts
import ../../src/rows { Note, SomeSamples }
import ./layout { FormButtons, HintedField, NoteField }

pub data NewRequest { samples: SomeSamples, note: Note }

// The number follows `offered` until it's typed over, and the form starts again if `form_key`
// changes. Nobody may send a number that they haven't read, and AskDialog and TakeUpDialog each say
// how they see to that.
pub view RequestDialog(
  form_key: Text,
  backup: Str,
  offered: Int,
  most: Int,
  children: view(),
  on.send: NewRequest,
  on.close,
) {
  <dialog.Dialog aria-label="Ask for backup" on.close={on.close()}>
    // allow(unchecked-edit): The number is only a suggestion, for a request that's new.
    <form key={form_key} on.submit={await on.send(form)}>
      <h2>"Ask {backup} to stand by"</h2>
      children()
      <HintedField
        label="Samples a day"
        hint="You can ask them for up to {most.with_commas()}."
        name="samples"
        inputmode="numeric"
        value="{offered}"
        required
      />
      <NoteField/>
      <FormButtons action="Send request" on.cancel={on.close()}/>
    </form>
  </dialog.Dialog>
}

pub fn confirm_sent(backup: Str) {
  toasts.show("Your request has gone to {backup}.", kind: :success)
}
