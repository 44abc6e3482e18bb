import calls
import test_tabs { BrowserTab, css }
import server/scenarios { TestClient }
import ./account { signed_in }
import ./labs { TestLab, listed }
import ./listings { ListedTest, coliform, list_test }
import ./main { play }
import ./people { invited }
import ./promises { standing }
import ./region { arsenic }
import ./requests { agree, refusal, set_figures }
import ./rows { Figures }
import ./trial_plans { Copse, copse, proposed, send_plan }

with scenarios

// The proposal to ask this backup, as a coordinator sees it.
pub fn to_ask(backup: TestLab) -> Seen<Proposed> {
  all = signed_in("admin").send(Server.proposals.list()).map(it => copy it.proposed)
  Seen.of(all.first_where(it => it.pairing.backup_id == backup.id) else panic("none is listed"))
}

fn stop_listing(lab: TestLab, test: Str, daily: Int, spare: Int) {
  seen = ListedTest { test, figures: Figures { daily, spare } }
  lab.staff.send(Server.listings.remove(Seen.of(seen)))
}

// ## Following up

test "coordinators share the list, and any of them can delete a proposal" with test_tabs {
  play(() => {
    Copse { alder, fir, .. } = copse()
    tab = invited("coco", :coordinator).0.open_tab("/trial")
    tab.click("Proposals")
    expect tab.is_visible("To make proposals, send a trial's plan.")

    send_plan([alder], "Spring flood")
    agree(alder, fir, 5, arsenic)
    tab.reload()
    expect tab.texts(css("tbody tr")) == [
      "Alder Elm Arsenic 25 Waiting Admin · now Spring flood",
      "Alder Fir Arsenic 5 Met Admin · now Spring flood",
    ]

    tab.click("Delete the proposal that Alder ask Elm for Arsenic")
    tab.click("Delete")
    expect proposed() == ["Alder Fir 5 met"]
  })
}

test "a proposal is only met for as long as the promise is at least its total" {
  play(() => {
    Copse { alder, fir, .. } = copse()
    send_plan([alder])
    agree(alder, fir, 6, arsenic)
    expect proposed()[1] == "Alder Fir 5 met"
    fir.staff.send(Server.promises.reduce(standing(alder, fir, 6, arsenic), 4))
    expect proposed()[1] == "Alder Fir 5 waiting"
  })
}

test "a proposal that has been replaced isn't deleted in place of the old one" {
  play(() => {
    (Copse { alder, elm, .. }, admin) = (copse(), signed_in("admin"))
    send_plan([alder])
    deleting = Server.proposals.delete(to_ask(elm))
    expect alder.staff.send(deleting) fails e and e.kind is :forbidden
    set_figures(elm, 0, 15, arsenic)
    send_plan([alder])
    expect admin.send(deleting) fails e and e.code == "changed_elsewhere"
    expect proposed() == ["Alder Elm 15 waiting", "Alder Fir 10 waiting"]
  })
}

test "a proposal goes when either lab stops listing its test, or is removed" {
  play(() => {
    (Copse { alder, elm, fir, .. }, admin) = (copse(), signed_in("admin"))
    list_test(alder, coliform, 8, 0)
    list_test(fir, coliform, 0, 8)
    send_plan([alder])
    expect proposed() == ["Alder Elm 25 waiting", "Alder Fir 5 waiting", "Alder Fir 8 waiting"]

    stop_listing(fir, arsenic, 0, 10)
    expect proposed() == ["Alder Elm 25 waiting", "Alder Fir 8 waiting"]
    stop_listing(alder, coliform, 8, 0)
    expect proposed() == ["Alder Elm 25 waiting"]

    leaving = each(alder, elm)
    admin.send(Server.labs.remove(Seen.of(listed(leaving))))
    expect proposed().is_empty()
    admin.send(Server.labs.admit(Seen.of(listed(leaving))))
    expect proposed().is_empty()
  })
}
