import calls { Edit, ExportCall }
import test_tabs { becomes_true, css }
import server/scenarios { TestClient }
import ./account { signed_in }
import ./colleagues { colleague_at, seen_at }
import ./labs { TestLab, admitted_lab, waiting_lab }
import ./listings { coliform, list_test, nitrate }
import ./main { play }
import ./rows { Figures }
import ../share/network { Capacity, Samples }
import ./planning

with scenarios

// A lab in the network that tests for nitrate.
pub fn nitrate_lab(name: Str, daily: Samples, spare: Samples, area: Str = "Lower Wend") -> TestLab {
  lab = admitted_lab(name, area)
  list_test(lab, nitrate, daily, spare)
  lab
}

pub fn asking(backup: TestLab, samples: SomeSamples, test: Str = nitrate) -> ExportCall<()> {
  Server.requests.ask(backup.id, test, samples)
}

// Returns the terms that the backup lab is then shown.
pub fn asked(asker: TestLab, backup: TestLab, samples: SomeSamples, test: Str = nitrate) -> Terms {
  asker.staff.send(asking(backup, samples, test))
  newest_terms(backup)
}

pub fn newest_terms(lab: TestLab) -> Terms {
  copy (lab.staff.send(Server.requests.open()).last() else panic("none is open")).terms
}

pub fn agree(asker: TestLab, backup: TestLab, samples: SomeSamples, test: Str = nitrate) {
  backup.staff.send(Server.requests.accept(Seen.of(asked(asker, backup, samples, test))))
}

fn own_nitrate(lab: TestLab) -> Capacity { lab.staff.send(Server.planning.plan(nitrate)).ours }

// What a lab has promised for nitrate, as in ["Alder 30"].
pub fn promised_by(lab: TestLab) -> List<Text> {
  own_nitrate(lab).promises.map(it => "{it.lab.name} {it.samples}")
}

pub fn set_figures(lab: TestLab, daily: Samples, spare: Samples, test: Str = nitrate) {
  ours = lab.staff.send(Server.planning.plan(test)).ours
  change = Edit.of(Figures { daily: ours.daily, spare: ours.spare }, Figures { daily, spare })
  _ = lab.staff.send(Server.listings.update(test, change))
}

// Returns the words with which the server refuses a call.
pub fn refusal(client: TestClient, call: ExportCall<()>) -> Text {
  client.send(call) catch error { return copy error.message }
  panic("it wasn't refused")
}

test "only the lab that was asked can accept or decline, and only the asker can withdraw" {
  play(() => {
    (alder, birch) = (nitrate_lab("Alder", 40, 0), nitrate_lab("Birch", 0, 30))
    (cedar, terms) = (nitrate_lab("Cedar", 0, 90), asked(alder, birch, 30))
    accepting = Server.requests.accept(Seen.of(terms))
    for call in [copy accepting, Server.requests.decline(Seen.of(terms.asked))] {
      expect refusal(alder.staff, call) == "Only the lab that was asked can answer a request."
      expect refusal(cedar.staff, call) == "That request is no longer open."
      expect refusal(signed_in("admin"), call).starts_with("That's only for a lab's staff")
    }

    expect refusal(birch.staff, Server.requests.withdraw(Seen.of(terms.asked)))
      == "Only the lab that asked can withdraw a request."
    expect promised_by(birch).is_empty() and cedar.staff.send(Server.requests.open()).is_empty()

    birch.staff.send(accepting)
    expect promised_by(birch) == ["Alder 30"]
    expect refusal(birch.staff, accepting) == "That request is no longer open."
  })
}

test "someone who has only asked to join a lab, or has been removed, can't act for it" {
  play(() => {
    (alder, birch) = (nitrate_lab("Alder", 40, 9), nitrate_lab("Birch", 9, 30))
    (theirs, ours) = (asked(alder, birch, 30), asked(birch, alder, 9))
    di = colleague_at(birch, "di")
    birch.staff.send(Server.colleagues.remove(seen_at(birch, "di")))
    if each(true, false) { di.send(Server.colleagues.ask_to_join(birch.id)) }

    for call in [
      Server.requests.accept(Seen.of(theirs)),
      Server.requests.decline(Seen.of(theirs.asked)),
      Server.requests.withdraw(Seen.of(ours.asked)),
      asking(alder, 5),
    ] {
      expect di.send(call) fails e and e.kind is :forbidden
    }

    expect di.send(Server.history.list(none)) fails e and e.kind is :forbidden
  })
}

test "a request is refused, with the reason, if it could never be kept" {
  play(() => {
    (alder, birch) = (nitrate_lab("Alder", 40, 50), nitrate_lab("Birch", 0, 30))
    cedar = waiting_lab("Cedar")
    list_test(cedar, nitrate, 10, 90)
    list_test(alder, coliform, 10, 0)
    expect refusal(alder.staff, asking(birch, 31)) == "They only have 30 a day to spare."
    expect refusal(alder.staff, asking(birch, 41)) == "Your lab only runs 40 a day."
    expect refusal(alder.staff, asking(birch, 5, coliform)) == "They only have 0 a day to spare."
    expect refusal(alder.staff, asking(alder, 5)) == "A lab can't back itself up."
    expect refusal(alder.staff, asking(cedar, 5)) == "There's no such lab in the network."
    expect refusal(cedar.staff, asking(birch, 5)).starts_with("That's only for labs that")

    alder.staff.send(asking(birch, 10))
    expect refusal(alder.staff, asking(birch, 20)).starts_with("Your lab has already asked them.")
  })
}

test "a request can't be accepted once spare capacity has fallen below it" {
  play(() => {
    (alder, birch) = (nitrate_lab("Alder", 40, 0), nitrate_lab("Birch", 0, 30))
    _ = asked(alder, birch, 30)
    set_figures(birch, 0, 29)
    expect refusal(birch.staff, Server.requests.accept(Seen.of(newest_terms(birch))))
      == "That's more than your spare capacity, which is now 29 a day."
  })
}

test "two labs can be promised the same capacity, but one lab can't be promised it twice" {
  play(() => {
    (alder, birch) = (nitrate_lab("Alder", 60, 0), nitrate_lab("Birch", 0, 30))
    agree(alder, birch, 20)
    agree(nitrate_lab("Cedar", 30, 0), birch, 30)
    expect refusal(alder.staff, asking(birch, 20)) == "They already stand by for 20 a day."
    agree(alder, birch, 25)
    expect promised_by(birch) == ["Alder 25", "Cedar 30"]
  })
}

test "someone who saw a request for 5 can't accept or decline the 30 that replaced it" {
  play(() => {
    (alder, birch) = (nitrate_lab("Alder", 40, 0), nitrate_lab("Birch", 0, 30))
    seen = asked(alder, birch, 5)
    alder.staff.send(Server.requests.withdraw(Seen.of(seen.asked)))
    _ = asked(alder, birch, 30)
    for call in [
      Server.requests.accept(Seen.of(seen)),
      Server.requests.decline(Seen.of(seen.asked)),
    ] {
      expect birch.staff.send(call) fails e and e.code == "changed_elsewhere"
    }
  })
}

// ## Through the page

test "a lab sees what each request would commit it to, and answers" with test_tabs {
  play(() => {
    (alder, birch) = (nitrate_lab("Alder", 40, 0), nitrate_lab("Birch", 9, 40))
    (cedar, elm) = (nitrate_lab("Cedar", 30, 9), nitrate_lab("Elm", 5, 0))
    agree(alder, birch, 10)
    agree(elm, birch, 5)
    alder.staff.send(asking(birch, 30))
    cedar.staff.send(asking(birch, 28))
    birch.staff.send(asking(cedar, 9))

    tab = birch.staff.open_tab("/requests")
    expect tab.texts(css("nav .count")) == ["2"]
    expect tab.texts(css(".consequence")) == [
      "We'd have promised 35 of our 40 spare.",
      "We'd have promised 43 of our 40 spare, and be 3 short if those labs all closed at once.",
    ]
    expect tab.is_visible("This would replace the 10 that we've promised them.")

    tab.click("Accept Alder's {nitrate}")
    expect tab.texts(css(".to-answer .slice")) == ["35 promised to others", "28 asked"]
    tab.click("Decline Cedar's {nitrate}")
    tab.type("Note to them (optional)", "We're full.")
    tab.click("Decline the request")
    expect promised_by(birch) == ["Alder 30", "Elm 5"] and tab.count(css("nav .count")) == 0
    expect cedar.staff.open_tab("/requests").texts(css(".history blockquote")) == ["We're full."]

    tab.click("Withdraw {nitrate} from Cedar")
    expect cedar.staff.send(Server.requests.open()).is_empty()
  })
}

test "a request that no longer fits loses its Accept button" with test_tabs {
  play(() => {
    (alder, birch) = (nitrate_lab("Alder", 40, 0), nitrate_lab("Birch", 0, 30))
    _ = asked(alder, birch, 30)
    tab = birch.staff.open_tab("/requests")
    expect tab.is_visible("Accept Alder's {nitrate}")
    set_figures(birch, 0, 29)
    refused = "We can't accept, since we now have only 29 to spare."
    expect becomes_true(15s, () => tab.is_visible(refused))
    expect not tab.is_visible("Accept Alder's {nitrate}")
  })
}
