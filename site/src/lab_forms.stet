// The forms for a lab's name and whereabouts.
import editing { Draft }
import text_search
import widgets/combobox
import widgets/dialog
import ../../share/network
import ../../src/labs { ListedLab }
import ../../src/rows { LabDetails, Place }
import ./layout { Field, FormButtons, HintedField }

pub view RegisterLabForm() {
  var draft = Draft<LabDetails>.blank()

  <form class="card" edits={edit @draft} key={1} on.submit={_ = await Server.labs.register(form)}>
    <h2>"Register your lab"</h2>
    <LabFields details={edit @draft}/>
    <button class="primary">"Register"</button>
  </form>
}

pub view EditLabDialog(lab: ListedLab, on.close) {
  var draft = Draft.of(lab.details)

  <dialog.Dialog aria-label="Edit details" on.close={on.close()}>
    <form
      edits={edit @draft}
      key={lab.id}
      on.submit={
        await Server.labs.update(form)
        on.close()
      }
    >
      <h2>"Edit details"</h2>
      <LabFields details={edit @draft}/>
      <FormButtons action="Save" on.cancel={on.close()}/>
    </form>
  </dialog.Dialog>
}

view LabFields(edit details: Draft<LabDetails>) {
  <Field label="Lab name" value={edit @details.name} required autocomplete="organization"/>
  <Field label="Town" value={edit @details.town} required/>
  <AreaField area={edit @details.area}/>
  <HintedField
    label="Emergency phone"
    hint="The number that a partner should call to send you samples."
    type="tel"
    value={edit @details.phone}
    required
  />
}

// This offers the areas that other labs have named, since a trial groups labs by that name.
view AreaField(edit area: Draft<Place>) {
  live labs = Server.labs.cards()
  live known = network.areas(@labs else []).map(it => copy it.name)

  <div class="hinted">
    <label for="area">"Area"</label>
    <combobox.Combobox
      id="area"
      text={@area.text()}
      options={@known.filter(name => text_search.contains(name, @area.text()))}
      no_options=""
      on.input={editing.enter(edit @area, value)}
      on.pick={editing.enter(edit @area, value)}
      form-part={edit @area}
      required
    >
      view row(name) { {name} }
    </combobox.Combobox>
    <small class="muted">
      "Your river basin or district, where one flood could close every lab."
    </small>
  </div>
}
