// One lab, as its own staff, its partners and coordinators see it.
import calls
import icons { Icon }
import widgets/dialog
import ../../src/colleagues
import ../../src/labs { ListedLab }
import ../../src/listings
import ./lab_forms { EditLabDialog }
import ./lab_labels { StatusBadge, UnstaffedMark }
import ./lab_tests { LabTests }
import ./layout { Shell }
import ./staff_list { StaffList }

view LabScreen(id: Text) at "/labs/{id}" in Shell {
  live profile = await Server.labs.profile(id)
  live tests = await Server.listings.at_lab(id)
  live staff = await Server.colleagues.at_lab(id)
  live unstaffed = await Server.labs.unstaffed()
  live details = @profile.lab.details
  var is_editing = false

  <title>{@details.name}</title>
  <header>
    <hgroup>
      <h1>{@details.name}</h1>
      <p class="row facts">
        <span><Icon name={icons.map_pin}/>"{@details.town}, {@details.area}"</span>
        <span><Icon name={icons.phone}/><a href="tel:{@details.phone}">{@details.phone}</a></span>
        <StatusBadge status={@profile.lab.status}/>
        <UnstaffedMark lab_id={id} unstaffed={@unstaffed}/>
      </p>
    </hgroup>
    if @profile.is_own {
      <button on.click={@is_editing = true}>"Edit details"</button>
    }
    if @profile.may_decide { <Admission lab={@profile.lab}/> }
  </header>
  <LabTests tests={@tests}/>
  if @staff is some(staff) { <StaffList staff={staff}/> }
  if @is_editing {
    <EditLabDialog lab={@profile.lab} on.close={@is_editing = false}/>
  }
}

// A coordinator's buttons.
view Admission(lab: ListedLab) {
  live decision = calls.deciding_on(lab)

  action remove() {
    skip if running

    title = "Remove {lab.details.name} from the network?"
    detail = "Every promise to it or from it will end for good, and its partners will be told."
    if await dialog.confirm(title, detail: detail, accept: "Remove the lab", is_destructive: true) {
      await Server.labs.remove(@decision.seen)
    }
  }

  match lab.status {
    :admitted => <button on.click={remove()}>"Remove from the network"</button>
    :waiting => <button on.click={await Server.labs.remove(@decision.seen)}>"Turn down"</button>
    :removed => {}
  }
  if lab.status is not :admitted {
    <button class="primary" on.click={await Server.labs.admit(@decision.seen)}>
      "Admit to the network"
    </button>
  }
}
