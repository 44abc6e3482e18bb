import test_tabs { BrowserTab, becomes_true, css }
import server/scenarios { anonymous, checkpoint, wait }
import ./main { play }
import ./proposals
import ./testing/account_helpers { disable, mail_to, signed_in }
import ./testing/lab_helpers {
  arsenic, coliform, colleague_at, list_test, network_lab, set_figures, waiting_lab,
}
import ./testing/promise_helpers { agree, asking }
import ./testing/sample_regions { GapToClose, gap_to_close, wend_valley }
import ./testing/trial_helpers { ids, plan_lines, proposed, send_plan, sending, totals, trial_tab }

with scenarios

fn staying(tab: BrowserTab) -> List<Text> { tab.texts(css(".plan .outcome :is(b, li)")) }

fn leave_out(tab: BrowserTab, name: Str) {
  tab.type("Leave out of the plan", name)
  tab.click(css("[role=option]", text: name))
}

test "a trial with gaps shows a plan, and a coordinator leaves a lab out of it" with test_tabs {
  play(() => {
    GapToClose { alder, elm, .. } = gap_to_close()
    if each(false, true) { alder.staff.send(asking(elm, 7, arsenic)) }
    tab = trial_tab([alder])
    whole: List<Text> = ["Arsenic Alder Elm 25 25", "Arsenic Alder Fir 5 5"]
    expect plan_lines(tab) == whole
    expect tab.texts(css(".outcome"))
      == ["If it's all accepted, 30 more would be covered, and 0 would stay uncovered."]

    leave_out(tab, "Elm")
    tab.reload()
    expect plan_lines(tab) == ["Arsenic Alder Fir 10 10"]
    expect staying(tab)
      == ["20 would stay uncovered", "Arsenic: 20 would fit at Elm, which you left out."]

    tab.click("Start again")
    tab.click("Alder")
    expect plan_lines(tab) == whole
  })
}

test "the plan follows who can sign in, and not the order of ticking" with test_tabs {
  play(() => {
    (alder, birch) = (network_lab("Alder", 30, 0, arsenic), network_lab("Birch", 30, 0, arsenic))
    _ = network_lab("Elm", 0, 40, arsenic)
    tab = trial_tab([birch, alder])
    expect plan_lines(tab) == ["Arsenic Alder Elm 30 30", "Arsenic Birch Elm 10 10"]
    expect plan_lines(trial_tab([alder, birch])) == plan_lines(tab)
    expect staying(tab) == ["20 would stay uncovered", "Arsenic: no open lab has room for 20."]

    disable("birch")
    at_birch = "Arsenic: 30 at Birch, since nobody can sign in there to ask."
    expect becomes_true(5s, () => plan_lines(tab) == ["Arsenic Alder Elm 30 30"])
    expect staying(tab) == ["30 would stay uncovered", at_birch]

    disable("elm")
    at_elm = "Arsenic: 30 would fit at Elm, but nobody can sign in there to answer."
    expect becomes_true(5s, () => plan_lines(tab).is_empty())
    expect staying(tab) == ["60 would stay uncovered", at_birch, at_elm]
    expect not tab.is_visible("Send the plan")
    expect signed_in("admin").send(sending([alder, birch])) fails e
      and e.message == "This plan has nothing to send."
  })
}

test "a line that relies on another lab moving is marked with that lab" with test_tabs {
  play(() => {
    (alder, birch) = (network_lab("Alder", 30, 0, arsenic), network_lab("Birch", 30, 0, arsenic))
    for name in ["Cedar", "Elm"] { agree(alder, network_lab(name, 0, 30, arsenic), 30, arsenic) }
    (left_out, asked) = each(("Cedar", "Elm"), ("Elm", "Cedar"))
    tab = trial_tab([alder, birch])
    leave_out(tab, left_out)
    expect plan_lines(tab)
      == ["Arsenic Birch {asked} Would be overbooked. Also counted on by Alder. 30 30"]
    expect staying(tab) == ["0 would stay uncovered"]

    leave_out(tab, asked)
    expect plan_lines(tab).is_empty()
    expect tab.texts(css(".outcome p"))
      == ["There's nothing to propose, so 30 would stay uncovered."]
  })
}

test "each test with a gap has its own lines" {
  play(() => {
    valley = wend_valley()
    showing = Server.trial_plans.show(ids([valley.millbrook, valley.ferry]), [])
    tests = signed_in("admin").send(showing).tests
    expect tests.map(it => (it.test, it.lines.sum(line => line.adds), it.uncovered))
      == [(Text(coliform), 55, 0), ("Nitrate and nitrite", 12, 1)]

    // College and Harbor have promised nothing. Ridgeline has 10 unpromised, and 25 more unused.
    expect tests[0].lines.map(it => "{it.asker.town} {it.backup.town} {it.total}") == [
      "Millbrook Eastfield 25",
      "Millbrook Saltmarsh 10",
      "Millbrook Ashby 3",
      "Ferryton Ashby 17",
    ]
  })
}

test "only a coordinator sees a plan, and it has only the network's labs" {
  play(() => {
    (alder, oak) = (network_lab("Alder", 30, 0, arsenic), waiting_lab("Oak"))
    list_test(oak, arsenic, 99, 99)
    showing = Server.trial_plans.show([alder.id, alder.id, "no-such-lab"], ["nor-this"])
    expect alder.staff.send(showing) fails e and e.kind is :forbidden
    expect anonymous().send(showing) fails e and e.kind is :signed_out

    [only] = signed_in("admin").send(showing).tests else never
    expect only.lines.is_empty() and only.uncovered == 30
  })
}

// ## Sending it

const proposal_mail = "A coordinator proposes that your lab ask for more backup."

test "a sending mails each of a closed lab's staff once, and sending it again does nothing"
    with test_tabs {
  play(() => {
    GapToClose { alder, elm, .. } = gap_to_close()
    _ = colleague_at(alder, "di")
    list_test(alder, coliform, 8, 0)
    list_test(elm, coliform, 0, 8)
    wait(1m)

    (since, tab) = (checkpoint(), trial_tab([alder]))
    tab.type("Note to the closed labs (optional)", "Spring flood")
    expect proposed().is_empty() and mail_to("alder", since).is_empty()
    tab.click("Send the plan")
    expect tab.is_visible("Sent 3 new proposals.")
    expect proposed() == ["Alder Elm 25 waiting", "Alder Elm 8 waiting", "Alder Fir 5 waiting"]
    expect totals(tab) == ["58", "20", "38"]

    first = signed_in("admin").send(Server.proposals.list())
    expect first.all(it => it.note == "Spring flood" and it.sender == "Admin")
    tab.click("Send the plan")
    expect tab.is_visible("All of that has been proposed already, so nothing was sent.")
    expect signed_in("admin").send(Server.proposals.list()) == first
    for name in ["alder", "di"] { expect mail_to(name, since) == [proposal_mail] }
    for name in ["cedar", "elm", "fir"] { expect mail_to(name, since).is_empty() }
    expect since.outgoing_calls("MAIL di@example.com")[0].body.lines()[1..]
      == ["", "Sign in to see more: https://app.example"]
  })
}

test "only a lab with a new total is mailed again" {
  play(() => {
    (alder, birch) = (network_lab("Alder", 30, 0, arsenic), network_lab("Birch", 30, 0, arsenic))
    elm = network_lab("Elm", 0, 40, arsenic)
    send_plan([alder, birch])
    set_figures(elm, 0, 45, arsenic)
    wait(1m)

    since = checkpoint()
    send_plan([alder, birch])
    expect proposed() == ["Alder Elm 30 waiting", "Birch Elm 15 waiting"]
    expect mail_to("alder", since).is_empty() and mail_to("birch", since) == [proposal_mail]
  })
}

test "the server sends nothing if the plan isn't the one that was seen, even in a mark" {
  play(() => {
    (GapToClose { alder, elm, fir, .. }, birch) =
      (gap_to_close(), network_lab("Birch", 9, 0, arsenic))
    agree(birch, fir, 5, arsenic)
    seen = sending([alder])
    match each(0..3) {
      0 => set_figures(elm, 0, 15, arsenic)
      1 => disable("fir")
      else => agree(birch, fir, 6, arsenic)
    }

    expect signed_in("admin").send(seen) fails e and e.message.starts_with("The plan has changed")
    expect alder.staff.send(sending([alder])) fails e and e.kind is :forbidden
    expect proposed().is_empty()
  })
}

test "a coordinator whose plan changes as they look at it has to press again" with test_tabs {
  play(() => {
    GapToClose { alder, elm, .. } = gap_to_close()
    tab = trial_tab([alder])
    tab.type("Note to the closed labs (optional)", "Spring flood")
    set_figures(elm, 0, 15, arsenic)
    if each(false, true) { wait(5s) }  // The screen may or may not have caught up.
    tab.click("Send the plan")
    wait(5s)
    expect proposed().is_empty()
    expect plan_lines(tab) == ["Arsenic Alder Elm 15 15", "Arsenic Alder Fir 10 10"]
    expect staying(tab)[0] == "5 would stay uncovered"

    tab.click("Send the plan")
    expect proposed() == ["Alder Elm 15 waiting", "Alder Fir 10 waiting"]
    expect signed_in("admin").send(Server.proposals.list())[0].note == "Spring flood"
  })
}

test "leaving a lab out keeps the note, and the new plan is sent at the first press"
    with test_tabs {
  play(() => {
    tab = trial_tab([gap_to_close().alder])
    tab.type("Note to the closed labs (optional)", "x".repeat(501))
    leave_out(tab, "Elm")
    tab.click("Send the plan")
    expect tab.is_visible("Keep the note to 500 characters.") and proposed().is_empty()
    tab.type("Note to the closed labs (optional)", "")
    tab.click("Send the plan")
    expect proposed() == ["Alder Fir 10 waiting"]
  })
}
