import test_tabs { becomes_true, css }
import server/scenarios
import ./labs
import ./main { play }
import ./planning
import ./promises
import ./requests
import ./testing/account_helpers { disable, enable, joined, refusal, signed_in }
import ./testing/lab_helpers {
  TestLab, admitted_lab, applicant_at, arsenic, ask_to_join, colleague_at, network_lab,
  nitrate_screen, seen_at, waiting_lab,
}
import ./testing/promise_helpers {
  accept_newest, agree, asking, newest_terms, promised_by, seen_promise,
}
import ./testing/sample_regions { SharedBackup, shared_backup }
import ./testing/trial_helpers { totals, trial_tab }

with scenarios

test "a newcomer asks to join a lab, is let in, and leaves again" with test_tabs {
  play(() => {
    (alder, _, _) = (admitted_lab("Alder"), admitted_lab("Birch"), waiting_lab("Cedar"))
    theirs = joined("di").open_tab("/")
    expect theirs.count(css("main li")) == 2
    theirs.type("Find a lab", "ald")
    expect theirs.count(css("main li")) == 1
    theirs.click("Ask to join Alder")
    expect theirs.is_visible("You've asked to join Alder")

    ours = alder.staff.open_tab("/")
    ours.click("1 person has asked to join our staff.")
    expect ours.texts(css(".staff small")) == ["di@example.com", "alder@example.com"]
    ours.click("Let di in")
    expect becomes_true(15s, () => theirs.texts(css("h1")) == ["Alder"])

    theirs.click("Details and staff")
    theirs.click("Leave")
    theirs.click("Leave the lab")
    expect theirs.is_visible("Welcome, di")
  })
}

test "asking to join gives nothing, and only the lab or a coordinator can let someone in" {
  play(() => {
    (alder, birch, di) = (admitted_lab("Alder"), admitted_lab("Birch"), joined("di"))
    ask_to_join(di, alder)
    expect di.send(Server.labs.directory()) fails e and e.kind is :forbidden
    letting_in = Server.colleagues.let_in(seen_at(alder, "di"))
    for outsider in [copy di, birch.staff] {
      expect outsider.send(Server.colleagues.at_lab(alder.id)) is none
      expect outsider.send(letting_in) fails _
      expect outsider.send(Server.colleagues.remove(seen_at(alder, "alder"))) fails e
        and e.kind is :not_found
    }

    signed_in("admin").send(letting_in)
    expect di.send(Server.labs.directory()).size == 2
  })
}

test "a coordinator can't let themselves into a lab" {
  play(() => {
    (alder, admin) = (admitted_lab("Alder"), signed_in("admin"))
    ask_to_join(admin, alder)
    expect admin.send(Server.colleagues.let_in(seen_at(alder, "Admin"))) fails e
      and e.kind is :forbidden
  })
}

test "nobody can ask to join a lab that isn't in the network" {
  play(() => {
    id = each(waiting_lab("Cedar").id, "no-such-lab")
    expect joined("di").send(Server.colleagues.ask_to_join(id)) fails e and e.kind is :not_found
  })
}

test "someone who's removed loses the network, and the last person can't walk away" with test_tabs {
  play(() => {
    alder = admitted_lab("Alder")
    di = colleague_at(alder, "di")
    tab = alder.staff.open_tab("/labs/{alder.id}")
    tab.click("Remove di")
    tab.click(css("dialog button", text: "Remove"))
    expect di.send(Server.labs.directory()) fails e and e.kind is :forbidden

    ask_to_join(di, alder)
    expect alder.staff.send(Server.colleagues.leave(alder.id)) fails e
      and e.message.starts_with("Nobody would be left")
  })
}

test "a colleague whose account is disabled doesn't count as someone who's left to answer" {
  play(() => {
    alder = admitted_lab("Alder")
    _ = colleague_at(alder, "di")
    disable("di")
    expect alder.staff.send(Server.colleagues.leave(alder.id)) fails e
      and e.message.starts_with("Nobody would be left")

    enable("di")
    alder.staff.send(Server.colleagues.leave(alder.id))
  })
}

// ## When nobody at a lab can sign in

fn offered_to(lab: TestLab) -> List<Text> {
  lab.staff.send(Server.planning.plan(arsenic)).suggestions.map(it => copy it.partner.lab.name)
}

// Checks how Elm is treated, and that its promise counts either way.
fn expect_elm(labs: SharedBackup, is_staffed: Bool) {
  SharedBackup { alder, birch, elm, .. } = labs
  if is_staffed {
    expect offered_to(birch) == ["Elm"]
    birch.staff.send(asking(elm, 10, arsenic))
    birch.staff.send(Server.requests.withdraw(Seen.of(newest_terms(birch).asked)))
  } else {
    expect offered_to(birch).is_empty()
    expect refusal(birch.staff, asking(elm, 10, arsenic))
      == "Nobody can sign in at that lab, so it couldn't answer a request."
  }

  mark = if is_staffed { "" } else { " Nobody can sign in" }
  ours = alder.staff.open_tab("/tests/{arsenic}")
  expect ours.texts(css(".cover dt + dd")) == ["30", "0", "0"]
  expect ours.texts(css(".backups li > :first-child"))
    == ["Cedar Cedar Town, Uplands", "Elm{mark} Elm Town, Uplands"]

  trial = trial_tab([alder, birch])
  expect totals(trial) == ["60", "60", "0"]
  expect trial.texts(css("[aria-label=Backups] li"))
    == ["Cedar Takes 30 · 60 promised of 30 spare", "Elm{mark} Takes 30 · 30 promised of 30 spare"]

  ours.close()
  trial.close()
}

test "a lab whose last person is removed can't be asked until someone is let in" with test_tabs {
  play(() => {
    (labs, admin) = (shared_backup(), signed_in("admin"))
    admin.send(Server.colleagues.remove(seen_at(labs.elm, "elm")))
    expect_elm(labs, is_staffed: false)

    _ = applicant_at(labs.elm, "di")
    expect_elm(labs, is_staffed: false)

    waiting =
      admin.send(Server.colleagues.at_lab(labs.elm.id)) else panic("a coordinator sees them")
    admin.send(Server.colleagues.let_in(Seen.of(waiting[0].colleague)))
    expect_elm(labs, is_staffed: true)
  })
}

test "nor can a lab while all of its people are disabled" with test_tabs {
  play(() => {
    labs = shared_backup()
    _ = colleague_at(labs.elm, "di")
    disable("di")
    expect_elm(labs, is_staffed: true)

    disable("elm")
    expect_elm(labs, is_staffed: false)

    enable("di")
    expect_elm(labs, is_staffed: true)
  })
}

test "each screen marks just that lab, and only for as long as nobody can sign in" with test_tabs {
  play(() => {
    [alder, birch, elm] = ["Alder", "Birch", "Elm"].map(it => network_lab(it, 9, 9)) else never
    for (asker, backup) in [(alder, elm), (birch, elm), (elm, alder), (birch, alder)] {
      agree(asker, backup, 3)
      asker.staff.send(asking(backup, 4))
    }

    (address, row, marked) = each(
      ("/labs", "td", "Elm"),
      ("/labs/{elm.id}", "hgroup", "Elm"),
      ("/capacity", "li", "Elm"),
      (nitrate_screen, ".backups li", "Elm"),
      (nitrate_screen, ".counting li", "Elm"),
      ("/requests", ".to-answer hgroup p", "Elm"),
      ("/requests", ".sent small", "Asked of Elm"),
    )

    tab = alder.staff.open_tab(address)
    disable("elm")
    expect becomes_true(5s, () => tab.is_visible("Nobody can sign in"))
    rows = tab.texts(css(row)).filter(text => text.contains("Nobody can sign in"))
    expect rows.size == 1 and rows[0].starts_with(marked)

    enable("elm")
    expect becomes_true(5s, () => not tab.is_visible("Nobody can sign in"))
  })
}

test "partners can still settle what they have with that lab, but can't ask it for more" {
  play(() => {
    (alder, elm) = (network_lab("Alder", 9, 9), network_lab("Elm", 9, 9))
    agree(alder, elm, 3)
    elm.staff.send(asking(alder, 5))
    alder.staff.send(asking(elm, 4))
    signed_in("admin").send(Server.colleagues.remove(seen_at(elm, "elm")))

    alder.staff.send(Server.requests.withdraw(Seen.of(newest_terms(alder).asked)))
    expect refusal(alder.staff, asking(elm, 4)).starts_with("Nobody can sign in")
    alder.staff.send(Server.promises.reduce(seen_promise(alder, elm, 3), 2))
    alder.staff.send(Server.promises.end(seen_promise(alder, elm, 2)))
    accept_newest(alder)
    expect promised_by(alder) == ["Elm 5"]
  })
}

test "a lab outside the network isn't marked" {
  play(() => {
    (_, admin) = (waiting_lab("Fir"), signed_in("admin"))
    disable("fir")
    expect admin.send(Server.labs.unstaffed()).is_empty()
  })
}
