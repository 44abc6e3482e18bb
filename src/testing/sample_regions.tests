// Regions that several files of tests begin from.
import calls { Edit }
import ../labs
import ../rows { LabDetails }
import ./lab_helpers {
  TestLab, admitted_lab, arsenic, coliform, lead, list_test, listed, network_lab, nitrate,
}
import ./promise_helpers { agree }

// A region whose figures the tests work out by hand, and which is also good for screenshots.
pub data Valley {
  millbrook: TestLab,
  ferry: TestLab,
  harbor: TestLab,
  county: TestLab,
  ridge: TestLab,
  college: TestLab,
}

pub fn wend_valley() -> Valley {
  valley = Valley {
    millbrook: lab_in("Millbrook", "Millbrook Water Works", "Lower Wend"),
    ferry: lab_in("Ferryton", "Ferryton Utilities Lab", "Lower Wend"),
    harbor: lab_in("Saltmarsh", "Harbor District Lab", "Estuary"),
    county: lab_in("Highgate", "County Public Health Lab", "Uplands"),
    ridge: lab_in("Ashby", "Ridgeline Analytical", "Uplands"),
    college: lab_in("Eastfield", "Eastfield College Lab", "Eastern Plain"),
  }

  list_valley_tests(valley)
  make_valley_promises(valley)
  valley
}

fn lab_in(town: Str, name: Str, area: Str) -> TestLab {
  lab = admitted_lab(town)
  details = LabDetails { name, town, area, phone: "555-01{town.size * 7}" }
  _ = lab.staff.send(Server.labs.update(Edit.of(listed(lab).details, details)))
  lab
}

fn list_valley_tests(valley: Valley) {
  Valley { millbrook, ferry, harbor, county, ridge, college } = valley
  list_test(millbrook, coliform, 80, 20)
  list_test(millbrook, nitrate, 25, 10)
  list_test(millbrook, lead, 12, 0)
  list_test(ferry, coliform, 45, 15)
  list_test(ferry, nitrate, 18, 20)
  list_test(harbor, coliform, 30, 10)
  list_test(harbor, lead, 6, 4)
  list_test(county, coliform, 120, 70)
  list_test(county, nitrate, 40, 30)
  list_test(ridge, coliform, 20, 35)
  list_test(ridge, lead, 30, 25)
  list_test(college, coliform, 5, 25)
  list_test(college, nitrate, 4, 12)
}

fn make_valley_promises(valley: Valley) {
  Valley { millbrook, ferry, harbor, county, ridge, .. } = valley
  agree(millbrook, county, 60, coliform)
  agree(ferry, county, 40, coliform)
  agree(harbor, county, 20, coliform)
  agree(millbrook, ferry, 15, coliform)
  agree(county, ridge, 25, coliform)
  agree(millbrook, county, 25, nitrate)
  agree(ferry, county, 10, nitrate)
  agree(millbrook, ridge, 12, lead)
  agree(harbor, ridge, 6, lead)
}

// For trials that pass a share on. Alder and Birch, in Lower Wend, both count on all of Cedar's 30
// spare for Arsenic. Alder also has Elm's 30, and Birch has no other backup.
pub data SharedBackup { alder: TestLab, birch: TestLab, cedar: TestLab, elm: TestLab }

pub fn shared_backup() -> SharedBackup {
  (alder, birch) = (network_lab("Alder", 30, 0, arsenic), network_lab("Birch", 30, 0, arsenic))
  cedar = network_lab("Cedar", 0, 30, arsenic, "Uplands")
  elm = network_lab("Elm", 0, 30, arsenic, "Uplands")
  agree(alder, cedar, 30, arsenic)
  agree(birch, cedar, 30, arsenic)
  agree(alder, elm, 30, arsenic)
  SharedBackup { alder, birch, cedar, elm }
}

// For plans and proposals. Cedar stands by for 20 of Alder's 50 Arsenic samples, so closing Alder
// leaves 30 uncovered. Elm has 25 to spare and Fir has 10, and they've promised nothing.
pub data GapToClose { alder: TestLab, cedar: TestLab, elm: TestLab, fir: TestLab }

pub fn gap_to_close() -> GapToClose {
  (alder, cedar) = (network_lab("Alder", 50, 0, arsenic), network_lab("Cedar", 0, 20, arsenic))
  agree(alder, cedar, 20, arsenic)
  GapToClose {
    alder,
    cedar,
    elm: network_lab("Elm", 0, 25, arsenic),
    fir: network_lab("Fir", 0, 10, arsenic),
  }
}

// For answering requests. Alder runs 50 Arsenic and Birch runs 30, and Elm has 40 to spare.
pub fn alder_birch_and_elm() -> (TestLab, TestLab, TestLab) {
  (
    network_lab("Alder", 50, 0, arsenic),
    network_lab("Birch", 30, 0, arsenic),
    network_lab("Elm", 0, 40, arsenic),
  )
}

// For lists that are cut short. Alder runs 50 Arsenic. Birch, Cedar, Elm, Fir, Oak and Pine run
// none, and have 10, 20, 30, 40, 50 and 60 to spare. Nothing is promised.
pub data SixPartners { alder: TestLab, birch: TestLab, elm: TestLab, pine: TestLab }

pub fn six_partners() -> SixPartners {
  alder = network_lab("Alder", 50, 0, arsenic)
  names = ["Birch", "Cedar", "Elm", "Fir", "Oak", "Pine"]
  partners = List.filled_by(6, i => network_lab(names[i], 0, 10 * (i + 1), arsenic))
  SixPartners { alder, birch: partners[0], elm: partners[2], pine: partners[5] }
}
