import test_tabs { BrowserTab, css }
import server/scenarios { kill, start, wait }
import ./listings { ListedTest }
import ./main { play }
import ./planning
import ./promises
import ./rows { Figures }
import ./testing/account_helpers { disable, invited, refusal, signed_in }
import ./testing/lab_helpers {
  TestLab, admit_lab, arsenic, coliform, colleague_at, list_test, network_lab, remove_lab,
  set_figures,
}
import ./testing/promise_helpers {
  accept_newest, accepting_part, agree, asked, newest_terms, seen_promise,
}
import ./testing/sample_regions { GapToClose, gap_to_close }
import ./testing/trial_helpers {
  plan_lines, proposed, send_plan, taking_up, to_ask, totals, trial_tab,
}

with scenarios

fn stop_listing(lab: TestLab, test: Str, daily: Int, spare: Int) {
  seen = ListedTest { test, figures: Figures { daily, spare } }
  lab.staff.send(Server.listings.remove(Seen.of(seen)))
}

fn uncovered_without(lab: TestLab) -> Text { copy totals(trial_tab([lab]))[2] }

fn offered(tab: BrowserTab) -> List<Text> {
  tab.texts(css(".proposals article hgroup, .proposals blockquote"))
}

// ## At the lab

const not_waiting = "That proposal is no longer waiting."

test "only the closed lab sees its proposals, and taking them all up closes the gap"
    with test_tabs {
  play(() => {
    GapToClose { alder, cedar, elm, fir } = gap_to_close()
    di = colleague_at(alder, "di")
    send_plan([alder], "Spring flood")
    for person in [alder.staff, di] {
      tab = person.open_tab("/")
      tab.click("2 proposals are waiting for us to take up or dismiss.")
      expect offered(tab) == [
        "Ask Elm for 25 samples a day of Arsenic From Admin · now",
        "Spring flood",
        "Ask Fir for 5 samples a day of Arsenic From Admin · now",
        "Spring flood",
      ]
    }

    for other in [cedar, elm, fir] {
      expect other.staff.send(Server.proposals.waiting()).is_empty()
      expect other.staff.send(Server.account.me()).lab?.proposals == 0
      expect other.staff.send(Server.proposals.list()) fails e and e.kind is :forbidden
    }

    for call in [taking_up(elm, 25), Server.proposals.dismiss(to_ask(elm))] {
      expect refusal(elm.staff, call) == not_waiting
      expect refusal(signed_in("admin"), call).starts_with("That's only for a lab's staff")
    }

    expect uncovered_without(alder) == "30"
    kill()
    start([])
    tab = di.open_tab("/requests")
    for name in ["Elm", "Fir"] {
      tab.click("Take up the proposal to ask {name} for Arsenic")
      tab.click("Send request")
      expect tab.is_visible("Your request has gone to {name}.")
    }

    expect offered(tab).is_empty() and uncovered_without(alder) == "30"
    for backup in [elm, fir] { accept_newest(backup) }
    expect proposed() == ["Alder Elm 25 met", "Alder Fir 5 met"] and uncovered_without(alder) == "0"
  })
}

test "a lab takes one up for fewer and dismisses another, and a new plan replaces both"
    with test_tabs {
  play(() => {
    GapToClose { alder, elm, .. } = gap_to_close()
    send_plan([alder], "Spring flood")
    tab = alder.staff.open_tab("/requests")
    tab.click("Take up the proposal to ask Elm for Arsenic")
    tab.type("Samples a day", "15")
    tab.type("Note to them (optional)", "Our van is small")
    tab.click("Send request")
    tab.click("Dismiss the proposal to ask Fir for Arsenic")
    expect elm.staff.send(Server.requests.open()).map(it => (it.terms.asked.samples, it.note))
      == [(15, "Our van is small")]

    // Sending the same plan again doesn't undo an answer.
    send_plan([alder])
    expect signed_in("admin").open_tab("/proposals").texts(css("tbody tr")) == [
      "Alder Elm Arsenic 25 Taken up Admin · now Spring flood",
      "Alder Fir Arsenic 5 Dismissed Admin · now Spring flood",
    ]

    accept_newest(elm)
    expect proposed() == ["Alder Elm 25 taken_up", "Alder Fir 5 dismissed"]
    expect refusal(alder.staff, taking_up(elm, 25)) == not_waiting
    expect plan_lines(trial_tab([alder])) == ["Arsenic Alder Fir 10 10", "Arsenic Alder Elm 20 5"]
    send_plan([alder])
    expect proposed() == ["Alder Elm 20 waiting", "Alder Fir 10 waiting"]
    tab.reload()
    expect tab.is_visible("That would replace the 15 that they've promised us.")
  })
}

test "a proposal whose request is accepted in part stays taken up until it's met" with test_tabs {
  play(() => {
    (alder, _) = (network_lab("Alder", 50, 0, arsenic), network_lab("Birch", 30, 0, arsenic))
    elm = network_lab("Elm", 0, 40, arsenic)
    send_plan([alder])
    alder.staff.send(taking_up(elm, 40))
    elm.staff.send(accepting_part(newest_terms(elm), 15))
    expect proposed() == ["Alder Elm 40 taken_up"]

    tab = trial_tab([alder])
    expect plan_lines(tab) == ["Arsenic Alder Elm 40 25"]
    expect tab.texts(css(".plan .outcome b")) == ["10 would stay uncovered"]
    agree(alder, elm, 40, arsenic)
    expect proposed() == ["Alder Elm 40 met"]
  })
}

test "a proposal goes on waiting if its request is refused" with test_tabs {
  play(() => {
    GapToClose { alder, elm, fir, .. } = gap_to_close()
    set_figures(elm, 0, 15, arsenic)
    send_plan([alder])
    set_figures(elm, 0, 12, arsenic)
    tab = alder.staff.open_tab("/requests")
    tab.click("Take up the proposal to ask Elm for Arsenic")
    tab.click("Send request")
    expect tab.is_visible("They only have 12 a day to spare.")
    expect tab.is_visible("You can ask them for up to 12.")

    disable("fir")
    expect refusal(alder.staff, taking_up(fir, 10)).starts_with("Nobody can sign in at that lab")
    expect proposed() == ["Alder Elm 15 waiting", "Alder Fir 10 waiting"]
    tab.type("Samples a day", "12")
    tab.click("Send request")
    expect proposed()[0] == "Alder Elm 15 taken_up"
  })
}

test "a proposal's new total isn't sent unread from a dialog that was already open" with test_tabs {
  play(() => {
    GapToClose { alder, elm, .. } = gap_to_close()
    send_plan([alder])
    tab = alder.staff.open_tab("/requests")
    tab.click("Take up the proposal to ask Elm for Arsenic")
    expect tab.value("Samples a day") == "25"
    set_figures(elm, 0, 15, arsenic)
    send_plan([alder])
    wait(3s)
    tab.click("Send request")
    expect elm.staff.send(Server.requests.open()).is_empty() and tab.value("Samples a day") == "15"
    tab.click("Send request")
    expect newest_terms(elm).asked.samples == 15
  })
}

test "an open request has to be withdrawn first, and a met proposal isn't offered" {
  play(() => {
    GapToClose { alder, elm, fir, .. } = gap_to_close()
    earlier = asked(alder, elm, 7, arsenic).asked
    send_plan([alder])
    expect refusal(alder.staff, taking_up(elm, 25)).ends_with("Withdraw that request first.")
    agree(alder, fir, 5, arsenic)
    expect proposed() == ["Alder Elm 25 waiting", "Alder Fir 5 met"]
    expect alder.staff.send(Server.proposals.waiting()).map(it => it.listed.backup) == ["Elm"]
    expect refusal(alder.staff, taking_up(fir, 6)) == not_waiting

    alder.staff.send(Server.requests.withdraw(Seen.of(earlier)))
    alder.staff.send(taking_up(elm, 25))
    expect alder.staff.send(Server.account.me()).lab?.proposals == 0
  })
}

test "a marked line costs another lab its firm cover, but only once it's accepted" with test_tabs {
  play(() => {
    (alder, birch) = (network_lab("Alder", 50, 0, arsenic), network_lab("Birch", 30, 0, arsenic))
    (cedar, elm) = (network_lab("Cedar", 0, 40, arsenic), network_lab("Elm", 0, 30, arsenic))
    agree(alder, cedar, 35, arsenic)
    agree(birch, elm, 30, arsenic)
    expect plan_lines(trial_tab([alder])) == [
      "Arsenic Alder Elm Would be overbooked. Also counted on by Birch. 10 10",
      "Arsenic Alder Cedar 40 5",
    ]

    send_plan([alder])
    alder.staff.send(taking_up(cedar, 40))
    alder.staff.send(taking_up(elm, 10))
    expect birch.staff.send(Server.planning.overview())[0].cover.firm == 30
    accept_newest(elm)
    expect birch.staff.send(Server.planning.overview())[0].cover.firm == 22
    accept_newest(cedar)
    expect uncovered_without(alder) == "0" and trial_tab([alder]).count(css(".plan")) == 0
  })
}

// ## Following up

test "coordinators share the list, and any of them can delete a proposal" with test_tabs {
  play(() => {
    GapToClose { alder, fir, .. } = gap_to_close()
    tab = invited("coco", :coordinator).0.open_tab("/trial")
    tab.click("Proposals")
    expect tab.is_visible("To make proposals, send a trial's plan.")

    send_plan([alder], "Spring flood")
    agree(alder, fir, 5, arsenic)
    tab.reload()
    expect tab.texts(css("tbody tr")) == [
      "Alder Elm Arsenic 25 Waiting Admin · now Spring flood",
      "Alder Fir Arsenic 5 Met Admin · now Spring flood",
    ]

    tab.click("Delete the proposal that Alder ask Elm for Arsenic")
    tab.click("Delete")
    expect proposed() == ["Alder Fir 5 met"]
  })
}

test "a proposal is only met for as long as the promise is at least its total" {
  play(() => {
    GapToClose { alder, fir, .. } = gap_to_close()
    send_plan([alder])
    agree(alder, fir, 6, arsenic)
    expect proposed()[1] == "Alder Fir 5 met"
    fir.staff.send(Server.promises.reduce(seen_promise(alder, fir, 6, arsenic), 4))
    expect proposed()[1] == "Alder Fir 5 waiting"
  })
}

test "a proposal that has been replaced isn't deleted or answered in place of the old one" {
  play(() => {
    (GapToClose { alder, elm, .. }, admin) = (gap_to_close(), signed_in("admin"))
    send_plan([alder])
    seen = to_ask(elm)
    deleting = Server.proposals.delete(seen)
    expect alder.staff.send(deleting) fails e and e.kind is :forbidden
    set_figures(elm, 0, 15, arsenic)
    send_plan([alder])
    expect admin.send(deleting) fails e and e.code == "changed_elsewhere"
    for call in [Server.proposals.take_up(seen, 9), Server.proposals.dismiss(seen)] {
      expect alder.staff.send(call) fails e and e.code == "changed_elsewhere"
    }

    expect proposed() == ["Alder Elm 15 waiting", "Alder Fir 10 waiting"]
  })
}

test "a proposal goes when either lab stops listing its test, or is removed" {
  play(() => {
    GapToClose { alder, elm, fir, .. } = gap_to_close()
    list_test(alder, coliform, 8, 0)
    list_test(fir, coliform, 0, 8)
    send_plan([alder])
    expect proposed() == ["Alder Elm 25 waiting", "Alder Fir 5 waiting", "Alder Fir 8 waiting"]

    stop_listing(fir, arsenic, 0, 10)
    expect proposed() == ["Alder Elm 25 waiting", "Alder Fir 8 waiting"]
    stop_listing(alder, coliform, 8, 0)
    expect proposed() == ["Alder Elm 25 waiting"]

    leaving = each(alder, elm)
    remove_lab(leaving)
    expect proposed().is_empty()
    admit_lab(leaving)
    expect proposed().is_empty()
  })
}
