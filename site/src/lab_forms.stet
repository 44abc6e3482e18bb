// The forms for a lab's name and whereabouts.
import editing { Draft }
import widgets/dialog
import ../../src/labs { ListedLab }
import ../../src/rows { LabDetails }
import ./layout { Field, FormButtons, HintedField }

pub view RegisterLabForm() {
  var draft = Draft<LabDetails>.blank()

  <form class="card" edits={edit @draft} key={1} on.submit={_ = await Server.labs.register(form)}>
    <h2>"Register your lab"</h2>
    <LabFields details={edit @draft}/>
    <button class="primary">"Register"</button>
  </form>
}

pub view EditLabDialog(lab: ListedLab, on.close) {
  var draft = Draft.of(lab.details)

  <dialog.Dialog aria-label="Edit details" on.close={on.close()}>
    <form
      edits={edit @draft}
      key={lab.id}
      on.submit={
        await Server.labs.update(form)
        on.close()
      }
    >
      <h2>"Edit details"</h2>
      <LabFields details={edit @draft}/>
      <FormButtons action="Save" on.cancel={on.close()}/>
    </form>
  </dialog.Dialog>
}

view LabFields(edit details: Draft<LabDetails>) {
  <Field label="Lab name" value={edit @details.name} required autocomplete="organization"/>
  <Field label="Town" value={edit @details.town} required/>
  <HintedField
    label="Area"
    hint="Your river basin or district: the labs that one flood could close together."
    value={edit @details.area}
    required
  />
  <HintedField
    label="Emergency phone"
    hint="The number that a partner should call to send you samples."
    type="tel"
    value={edit @details.phone}
    required
  />
}
