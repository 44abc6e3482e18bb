// Has a coordinator run a trial and send its plan, and has labs take up the proposals.
import calls { ExportCall, Seen }
import test_tabs { BrowserTab, css }
import ../proposals { Proposed }
import ../rows { Note, SomeSamples }
import ../trial_plans
import ./account_helpers { signed_in }
import ./lab_helpers { TestLab }

pub fn ids(labs: [TestLab]) -> List<Text> { labs.map(lab => copy lab.id) }

pub fn trial_tab(closed: [TestLab]) -> BrowserTab {
  signed_in("admin").open_tab("/trial?closed={ids(closed).join(",")}")
}

// A trial's samples a day, and how many of those are covered and uncovered.
pub fn totals(tab: BrowserTab) -> List<Text> { tab.texts(css(".stats dd")) }

pub fn plan_lines(tab: BrowserTab) -> List<Text> { tab.texts(css(".plan tbody tr")) }

// The call that would send the plan as it is now.
pub fn sending(closed: [TestLab], note: Note = "") -> ExportCall<Int> {
  plan = signed_in("admin").send(Server.trial_plans.show(ids(closed), []))
  Server.trial_plans.send(ids(closed), [], Seen.of(plan.digest), note)
}

pub fn send_plan(closed: [TestLab], note: Note = "") {
  _ = signed_in("admin").send(sending(closed, note))
}

// The coordinators' list, as in ["Alder Elm 25 waiting"].
pub fn proposed() -> List<Text> {
  listed = signed_in("admin").send(Server.proposals.list())
  listed.map(it => "{it.asker} {it.backup} {it.proposed.total} {it.status.name}")
}

// The proposal to ask this backup, as a coordinator sees it.
pub fn to_ask(backup: TestLab) -> Seen<Proposed> {
  all = signed_in("admin").send(Server.proposals.list()).map(it => copy it.proposed)
  Seen.of(all.first_where(it => it.pairing.backup_id == backup.id) else panic("none is listed"))
}

pub fn taking_up(backup: TestLab, samples: SomeSamples) -> ExportCall<()> {
  Server.proposals.take_up(to_ask(backup), samples)
}
