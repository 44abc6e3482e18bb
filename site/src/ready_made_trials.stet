// The trials that a coordinator can begin from, which are the saved ones and one for each area,
// and the dialog that saves another.
import icons { Icon }
import locale
import widgets/dialog
import widgets/toasts
import ../../share/network
import ../../src/drills { Risk }
import ./layout { FormButtons, HintedField }

pub view ReadyMadeTrials() {
  live risks = Server.drills.risks()

  found = @risks else return

  if not found.saved.is_empty() {
    <section class="saved">
      <h2>"Saved trials"</h2>
      <ul class="list risks">
        for risk in found.saved {
          <RiskRow risk={risk}><DeleteButton risk={risk}/></RiskRow>
        }
      </ul>
    </section>
  }
  <section class="areas">
    <hgroup>
      <h2>"If a whole area closed"</h2>
      <p>"The weakest come first. Choose one to see what would go untested."</p>
    </hgroup>
    <ul class="list risks">
      for risk in found.areas { <RiskRow risk={risk}/> }
    </ul>
  </section>
}

view RiskRow(risk: Risk, children: view()) {
  live covered = risk.daily - risk.uncovered

  <li>
    <div>
      <a href="/trial?closed={network.ids_of(risk.labs).join(",")}">{risk.name}</a>
      <small>
        if risk.labs.is_empty() {
          "Its labs have all left the network."
        } else {
          "{locale.list(risk.labs.map(lab => copy lab.name))}"
        }
      </small>
    </div>
    <div class="gauge">
      <div class="bar" aria-hidden="true">
        if @covered > 0 { <span class="firm" style.flex-grow="{@covered}"></span> }
        if risk.uncovered > 0 {
          <span class="unbacked" style.flex-grow="{risk.uncovered}"></span>
        }
      </div>
      <small>"{risk.uncovered.with_commas()} of {risk.daily.with_commas()} uncovered"</small>
    </div>
    children()
  </li>
}

view DeleteButton(risk: Risk) {
  <button
    class="ghost icon"
    aria-label="Delete {risk.name}"
    on.click={
      if await dialog.confirm("Delete “{risk.name}”?", accept: "Delete", is_destructive: true) {
        await Server.drills.delete(risk.id)
      }
    }
  >
    <Icon name={icons.trash_2}/>
  </button>
}

pub view SaveTrialDialog(closed_ids: List<Text>, on.close) {
  <dialog.Dialog aria-label="Save this trial" on.close={on.close()}>
    <form
      on.submit={
        await Server.drills.save(closed_ids, form)
        toasts.show("Saved. It's listed here whenever no lab is ticked.", kind: :success)
        on.close()
      }
    >
      <h2>"Save this trial"</h2>
      <HintedField
        label="Name"
        hint="Every coordinator can run it again, with the figures of the day."
        name="name"
        placeholder="Spring flood"
        autocomplete="off"
        required
      />
      <FormButtons action="Save the trial" on.cancel={on.close()}/>
    </form>
  </dialog.Dialog>
}
