// Gives a scene its labs, with their staff and their tests. Unless a scene says otherwise, every
// lab is in Lower Wend, and a helper that takes a `test` is about nitrate.
import calls { Edit, ExportCall, Seen }
import server/scenarios { TestClient }
import ../../share/network { Samples }
import ../colleagues { Colleague }
import ../labs { ListedLab }
import ../listings
import ../planning
import ../rows { Figures, LabDetails, TestName }
import ./account_helpers { joined, signed_in }

// A lab, and the person who registered it.
pub data TestLab { id: Text, staff: TestClient }

const usual_area = "Lower Wend"

pub fn details_of(name: Str, area: Str = usual_area) -> LabDetails {
  LabDetails { name, town: "{name} Town", area, phone: "555-0100" }
}

// The person's address is the lab's name, as in alder@example.com.
pub fn waiting_lab(name: Str, area: Str = usual_area) -> TestLab {
  staff = joined(name.lower_ascii())
  TestLab { id: staff.send(Server.labs.register(details_of(name, area))), staff }
}

pub fn admitted_lab(name: Str, area: Str = usual_area) -> TestLab {
  lab = waiting_lab(name, area)
  admit_lab(lab)
  lab
}

// An admitted lab that lists one test.
pub fn network_lab(
  name: Str,
  daily: Samples,
  spare: Samples,
  test: TestName = nitrate,
  area: Str = usual_area,
) -> TestLab {
  lab = admitted_lab(name, area)
  list_test(lab, test, daily, spare)
  lab
}

pub fn listed(lab: TestLab) -> ListedLab { lab.staff.send(Server.labs.profile(lab.id)).lab }

pub fn admitting(lab: TestLab) -> ExportCall<()> { Server.labs.admit(Seen.of(listed(lab))) }
pub fn removing(lab: TestLab) -> ExportCall<()> { Server.labs.remove(Seen.of(listed(lab))) }

pub fn admit_lab(lab: TestLab) { signed_in("admin").send(admitting(lab)) }
pub fn remove_lab(lab: TestLab) { signed_in("admin").send(removing(lab)) }

// ## Staff

pub fn ask_to_join(person: TestClient, lab: TestLab) {
  person.send(Server.colleagues.ask_to_join(lab.id))
}

// Someone new, who has asked to join the lab and hasn't been let in.
pub fn applicant_at(lab: TestLab, name: Str) -> TestClient {
  applicant = joined(name)
  ask_to_join(applicant, lab)
  applicant
}

// Someone new, who has been let into the lab.
pub fn colleague_at(lab: TestLab, name: Str) -> TestClient {
  newcomer = applicant_at(lab, name)
  lab.staff.send(Server.colleagues.let_in(seen_at(lab, name)))
  newcomer
}

pub fn seen_at(lab: TestLab, name: Str) -> Seen<Colleague> {
  staff = lab.staff.send(Server.colleagues.at_lab(lab.id)) else panic("they work there")
  Seen.of((staff.first_where(it => it.colleague.name == name) else panic("not listed")).colleague)
}

// ## Tests

pub const arsenic: TestName = "Arsenic"
pub const coliform: TestName = "Coliform and E. coli"
pub const lead: TestName = "Lead and copper"
pub const nitrate: TestName = "Nitrate and nitrite"
pub const pfas: TestName = "PFAS"

pub const nitrate_screen = "/tests/Nitrate%20and%20nitrite"

pub fn list_test(lab: TestLab, test: TestName, daily: Samples, spare: Samples) {
  lab.staff.send(Server.listings.add(test, Figures { daily, spare }))
}

pub fn set_figures(lab: TestLab, daily: Samples, spare: Samples, test: Str = nitrate) {
  ours = lab.staff.send(Server.planning.plan(test)).ours
  change = Edit.of(Figures { daily: ours.daily, spare: ours.spare }, Figures { daily, spare })
  _ = lab.staff.send(Server.listings.update(test, change))
}
