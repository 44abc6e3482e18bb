// Who works at a lab, and who has asked to.
import avatar { Avatar }
import calls
import router
import widgets/dialog
import ../../src/colleagues { Colleague, ListedColleague }

pub view StaffList(staff: [ListedColleague]) {
  <section class="staff">
    <h2>"Staff"</h2>
    if staff.is_empty() { <p class="empty">"Nobody works here now."</p> }
    <ul class="list">
      for listed in staff.sorted_by(it => it.colleague.is_confirmed) key listed.colleague.id {
        <StaffRow person={listed.colleague} is_me={listed.is_me}/>
      }
    </ul>
    <p class="muted">"To be added, a colleague creates an account and asks to join this lab."</p>
  </section>
}

view StaffRow(person: Colleague, is_me: Bool) {
  live decision = calls.deciding_on(person)

  action leave() {
    skip if running

    detail = "Someone will have to let you in again."
    if await dialog.confirm("Leave this lab?", detail: detail, accept: "Leave the lab") {
      await Server.colleagues.leave(person.lab_id)
      router.push("/")
    }
  }

  action remove() {
    skip if running

    if await dialog.confirm("Remove {person.name}?", accept: "Remove", is_destructive: true) {
      await Server.colleagues.remove(@decision.seen)
    }
  }

  <li tabindex="-1">
    <Avatar name={person.name}/>
    <div>
      {person.name}
      if not person.is_confirmed { " " <span class="badge warning">"Asks to join"</span> }
      <small>{person.email}</small>
    </div>
    if is_me {
      <button class="ghost" on.click={leave()}>"Leave"</button>
    } else {
      if not person.is_confirmed {
        <button
          aria-label="Let {person.name} in"
          on.click={await Server.colleagues.let_in(@decision.seen)}
        >
          "Let in"
        </button>
      }
      <button class="ghost" aria-label="Remove {person.name}" on.click={remove()}>"Remove"</button>
    }
  </li>
}
