import json
import test_tabs { BrowserTab, becomes_true, css }
import server/scenarios { TestClient, checkpoint, kill, start, wait }
import ../share/network { Samples }
import ./colleagues
import ./listings
import ./main { play }
import ./planning
import ./promises
import ./testing/account_helpers { mail_to, refusal, signed_in }
import ./testing/lab_helpers {
  TestLab, arsenic, ask_to_join, coliform, colleague_at, list_test, network_lab, nitrate, pfas,
  seen_at, set_figures, waiting_lab,
}
import ./testing/promise_helpers {
  accepting_part, agree, asked, asking, newest_terms, promised_by, standing,
}
import ./trials

with scenarios

test "only the lab that was asked can accept or decline, and only the asker can withdraw" {
  play(() => {
    (alder, birch) = (network_lab("Alder", 40, 0), network_lab("Birch", 0, 30))
    (cedar, terms) = (network_lab("Cedar", 0, 90), asked(alder, birch, 30))
    accepting = Server.requests.accept(Seen.of(terms))
    for call in [copy accepting, Server.requests.decline(Seen.of(terms.asked))] {
      expect refusal(alder.staff, call) == "Only the lab that was asked can answer a request."
      expect refusal(cedar.staff, call) == "That request is no longer open."
      expect refusal(signed_in("admin"), call).starts_with("That's only for a lab's staff")
    }

    expect refusal(birch.staff, Server.requests.withdraw(Seen.of(terms.asked)))
      == "Only the lab that asked can withdraw a request."
    expect promised_by(birch).is_empty() and cedar.staff.send(Server.requests.open()).is_empty()

    birch.staff.send(accepting)
    expect promised_by(birch) == ["Alder 30"]
    expect refusal(birch.staff, accepting) == "That request is no longer open."
  })
}

test "someone who has only asked to join a lab, or has been removed, can't act for it" {
  play(() => {
    (alder, birch) = (network_lab("Alder", 40, 9), network_lab("Birch", 9, 30))
    (theirs, ours) = (asked(alder, birch, 30), asked(birch, alder, 9))
    di = colleague_at(birch, "di")
    birch.staff.send(Server.colleagues.remove(seen_at(birch, "di")))
    if each(true, false) { ask_to_join(di, birch) }

    for call in [
      Server.requests.accept(Seen.of(theirs)),
      accepting_part(theirs, 15),
      Server.requests.decline(Seen.of(theirs.asked)),
      Server.requests.withdraw(Seen.of(ours.asked)),
      asking(alder, 5),
    ] {
      expect di.send(call) fails e and e.kind is :forbidden
    }

    expect di.send(Server.history.list(none)) fails e and e.kind is :forbidden
  })
}

test "a request is refused, with the reason, if it could never be kept" {
  play(() => {
    (alder, birch) = (network_lab("Alder", 40, 50), network_lab("Birch", 0, 30))
    cedar = waiting_lab("Cedar")
    list_test(cedar, nitrate, 10, 90)
    list_test(alder, coliform, 10, 0)
    expect refusal(alder.staff, asking(birch, 31)) == "They only have 30 a day to spare."
    expect refusal(alder.staff, asking(birch, 41)) == "Your lab only runs 40 a day."
    expect refusal(alder.staff, asking(birch, 5, coliform)) == "They only have 0 a day to spare."
    expect refusal(alder.staff, asking(alder, 5)) == "A lab can't back itself up."
    expect refusal(alder.staff, asking(cedar, 5)) == "There's no such lab in the network."
    expect refusal(cedar.staff, asking(birch, 5)).starts_with("That's only for labs that")

    alder.staff.send(asking(birch, 10))
    expect refusal(alder.staff, asking(birch, 20)).starts_with("Your lab has already asked them.")
  })
}

test "a request can't be accepted once spare capacity has fallen below it" {
  play(() => {
    (alder, birch) = (network_lab("Alder", 40, 0), network_lab("Birch", 0, 30))
    _ = asked(alder, birch, 30)
    set_figures(birch, 0, 29)
    expect refusal(birch.staff, Server.requests.accept(Seen.of(newest_terms(birch))))
      == "That's more than your spare capacity, which is now 29 a day."
  })
}

test "two labs can be promised the same capacity, but one lab can't be promised it twice" {
  play(() => {
    (alder, birch) = (network_lab("Alder", 60, 0), network_lab("Birch", 0, 30))
    agree(alder, birch, 20)
    agree(network_lab("Cedar", 30, 0), birch, 30)
    expect refusal(alder.staff, asking(birch, 20)) == "They already stand by for 20 a day."
    agree(alder, birch, 25)
    expect promised_by(birch) == ["Alder 25", "Cedar 30"]
  })
}

test "someone who saw a request for 5 can't accept or decline the 30 that replaced it" {
  play(() => {
    (alder, birch) = (network_lab("Alder", 40, 0), network_lab("Birch", 0, 30))
    seen = asked(alder, birch, 5)
    alder.staff.send(Server.requests.withdraw(Seen.of(seen.asked)))
    _ = asked(alder, birch, 30)
    for call in [
      Server.requests.accept(Seen.of(seen)),
      Server.requests.decline(Seen.of(seen.asked)),
    ] {
      expect birch.staff.send(call) fails e and e.code == "changed_elsewhere"
    }
  })
}

test "what a page says that it has accepted has to account for the whole change" {
  play(() => {
    (alder, birch, elm) = alder_birch_and_elm()
    seen = Seen.of(asked(alder, elm, 25, arsenic))
    agree(birch, elm, 10, arsenic)
    for accepted_here in [0, 9, 11, Int.max_value(), Int.min_value()] {
      expect elm.staff.send(Server.requests.accept(seen, accepted_here)) fails e
        and e.kind is :invalid
    }

    elm.staff.send(Server.requests.accept(seen, 10))
    expect promised_by(elm, arsenic) == ["Alder 25", "Birch 10"]
  })
}

// ## Accepting part

fn alder_birch_and_elm() -> (TestLab, TestLab, TestLab) {
  (
    network_lab("Alder", 50, 0, arsenic),
    network_lab("Birch", 30, 0, arsenic),
    network_lab("Elm", 0, 40, arsenic),
  )
}

// A lab's history, newest first, with any notes.
fn told(lab: TestLab) -> List<Text> {
  lab.staff.send(Server.history.list(none)).entries.map(entry => {
    if entry.note.is_empty() { copy entry.summary } else { "{entry.summary}: {entry.note}" }
  })
}

fn open_count(lab: TestLab) -> Int { lab.staff.send(Server.requests.open()).size }

const asked_for_25 = "Alder asked Elm to stand by for 25 samples a day of Arsenic"
const accepted_15 = "Elm accepted Alder's request in part, and promised 15 of the 25 samples a day of Arsenic: One analyst until May"

test "accepting part makes that promise, closes the request and tells both labs" {
  play(() => {
    (alder, _, elm) = alder_birch_and_elm()
    _ = colleague_at(alder, "di")
    terms = asked(alder, elm, 25, arsenic)
    wait(1m)

    since = checkpoint()
    elm.staff.send(accepting_part(terms, 15, "One analyst until May"))
    for name in ["alder", "di"] {
      expect mail_to(name, since) == ["Elm has accepted your request for Arsenic in part."]
    }

    expect since.outgoing_calls("MAIL di@example.com")[0].body.lines()[1..]
      == ["", "Sign in to see more: https://app.example"]
    expect mail_to("elm", since).is_empty()

    if each(false, true) {
      kill()
      start([])
    }

    expect promised_by(elm, arsenic) == ["Alder 15"]
    for lab in [alder, elm] {
      expect open_count(lab) == 0 and told(lab) == [accepted_15, asked_for_25]
    }

    expect signed_in("admin").send(Server.trials.run([alder.id])).tests[0].needs[0].uncovered == 35
  })
}

test "a part is a whole number from 1 to what was asked" {
  play(() => {
    (alder, _, elm) = alder_birch_and_elm()
    terms = asked(alder, elm, 25, arsenic)
    expect refusal(elm.staff, accepting_part(terms, 26)) == "They only asked for 25 a day."

    // These don't fit the export's type, so they're sent by hand.
    for samples in ["0", "-1", "2.5", "null"] { expect send_by_hand(elm, terms, samples) == 400 }

    expect promised_by(elm, arsenic).is_empty()
    for lab in [alder, elm] { expect open_count(lab) == 1 and told(lab) == [asked_for_25] }

    expect send_by_hand(elm, terms, "1") == 200 and promised_by(elm, arsenic) == ["Alder 1"]
    expect told(alder)[0].ends_with("promised 1 of the 25 samples a day of Arsenic")
  })
}

fn send_by_hand(backup: TestLab, terms: Terms, samples: Str) -> Int {
  Terms { asked: Asked { id, pairing, samples: asked_for }, spare, promised_to_others } = terms
  request = "\{\"id\":\"{id}\",\"pairing\":{json.encode(pairing)},\"samples\":{asked_for}}"
  seen = "\{\"asked\":{request},\"spare\":{spare},\"promised_to_others\":{promised_to_others}}"
  backup.staff.with_header("idempotency-key", "accept-{samples}")
    .post("/_calls/requests/accept_part", "\{\"seen\":{seen},\"samples\":{samples}}")
    .status()
}

test "entering the full number is the same as one click, but keeps the note" {
  play(() => {
    (alder, birch, elm) = alder_birch_and_elm()
    wait(1m)

    since = checkpoint()
    agree(alder, elm, 20, arsenic)
    elm.staff.send(accepting_part(asked(birch, elm, 20, arsenic), 20, "Glad to"))
    expect promised_by(elm, arsenic) == ["Alder 20", "Birch 20"]
    expect told(alder)[0] == "Elm promised Alder 20 samples a day of Arsenic"
    expect told(birch)[0] == "Elm promised Birch 20 samples a day of Arsenic: Glad to"
    expect told(elm) == told(birch) + told(alder)
    for name in ["alder", "birch"] {
      expect mail_to(name, since) == ["Elm has accepted your request for Arsenic."]
    }
  })
}

test "part of a request to raise a promise is the new total, and has to raise it" {
  play(() => {
    (alder, _, elm) = alder_birch_and_elm()
    elm.staff.send(accepting_part(asked(alder, elm, 25, arsenic), 15, "One analyst until May"))
    terms = asked(alder, elm, 30, arsenic)
    expect refusal(elm.staff, accepting_part(terms, each(10, 15)))
      == "Enter a new total that's more than the 15 you've already promised."
    expect open_count(elm) == 1 and promised_by(elm, arsenic) == ["Alder 15"]

    elm.staff.send(accepting_part(terms, 16))
    expect promised_by(elm, arsenic) == ["Alder 16"] and told(elm) == told(alder)
    expect told(alder) == [
      "Elm accepted Alder's request in part, and promised 16 of the 30 samples a day of Arsenic",
      "Alder asked Elm to stand by for 30 samples a day of Arsenic",
      accepted_15,
      asked_for_25,
    ]
  })
}

test "once spare capacity has fallen below a request, only as much as fits can be accepted" {
  play(() => {
    (alder, _, elm) = alder_birch_and_elm()
    _ = asked(alder, elm, 25, arsenic)
    set_figures(elm, 0, 12, arsenic)
    expect refusal(elm.staff, accepting_part(newest_terms(elm), 13))
      == "That's more than your spare capacity, which is now 12 a day."
    elm.staff.send(accepting_part(newest_terms(elm), 12))
    expect promised_by(elm, arsenic) == ["Alder 12"]
  })
}

test "only the lab that was asked can accept part, and others then see just the promise" {
  play(() => {
    ((alder, birch, elm), admin) = (alder_birch_and_elm(), signed_in("admin"))
    call = accepting_part(asked(alder, elm, 25, arsenic), 15, "One analyst until May")
    expect refusal(alder.staff, call) == "Only the lab that was asked can answer a request."
    expect refusal(birch.staff, call) == "That request is no longer open."
    expect refusal(admin, call).starts_with("That's only for a lab's staff")

    elm.staff.send(call)
    for outsider in [birch.staff, admin] {
      expect outsider.send(Server.listings.at_lab(elm.id))[0].promised_to(alder.id) == 15
    }

    expect told(birch).is_empty()
    expect admin.send(Server.history.list(none)) fails e and e.kind is :forbidden
  })
}

test "part of a request that's been withdrawn isn't taken from the one that replaced it" {
  play(() => {
    (alder, _, elm) = alder_birch_and_elm()
    seen = asked(alder, elm, 25, arsenic)
    alder.staff.send(Server.requests.withdraw(Seen.of(seen.asked)))
    newer = asked(alder, elm, 20, arsenic)
    expect elm.staff.send(accepting_part(seen, 15)) fails e and e.code == "changed_elsewhere"
    expect promised_by(elm, arsenic).is_empty()

    elm.staff.send(accepting_part(newer, 15))
    for lab in [alder, elm] {
      expect told(lab)[0].contains("promised 15 of the 20 samples")
    }
  })
}

// ## Through the page

// The parts of a request's bar, and the sentence below it.
fn preview(tab: BrowserTab) -> List<Text> {
  tab.texts(css(".to-answer :is(.slices > span, .consequence)"))
}

test "a lab sees what each request would commit it to, and answers" with test_tabs {
  play(() => {
    (alder, birch) = (network_lab("Alder", 40, 0), network_lab("Birch", 9, 40))
    (cedar, elm) = (network_lab("Cedar", 30, 9), network_lab("Elm", 5, 0))
    agree(alder, birch, 10)
    agree(elm, birch, 5)
    alder.staff.send(asking(birch, 30))
    cedar.staff.send(asking(birch, 28))
    birch.staff.send(asking(cedar, 9))

    tab = birch.staff.open_tab("/requests")
    expect tab.texts(css("nav .count")) == ["2"]
    expect tab.texts(css(".consequence")) == [
      "We'd have promised 35 of our 40 spare.",
      "We'd have promised 43 of our 40 spare, and be 3 short if those labs all closed at once.",
    ]
    expect tab.is_visible("This would replace the 10 that we've promised them.")

    tab.click("Accept Alder's {nitrate}")
    expect tab.texts(css(".to-answer .slice")) == ["35 promised to others", "28 asked"]
    tab.click("Decline Cedar's {nitrate}")
    tab.type("Note to them (optional)", "We're full.")
    tab.click("Decline the request")
    expect promised_by(birch) == ["Alder 30", "Elm 5"] and tab.count(css("nav .count")) == 0
    expect cedar.staff.open_tab("/requests").texts(css(".history blockquote")) == ["We're full."]

    tab.click("Withdraw {nitrate} from Cedar")
    expect cedar.staff.send(Server.requests.open()).is_empty()
  })
}

test "a request that no longer fits loses its Accept button, but part of it can be accepted"
    with test_tabs {
  play(() => {
    (alder, birch) = (network_lab("Alder", 40, 0), network_lab("Birch", 0, 30))
    _ = asked(alder, birch, 30)
    tab = birch.staff.open_tab("/requests")
    expect tab.is_visible("Accept Alder's {nitrate}")
    set_figures(birch, 0, 29)
    refused = "We can't accept that many, since we now have only 29 to spare."
    expect becomes_true(15s, () => tab.is_visible(refused))
    expect not tab.is_visible("Accept Alder's {nitrate}")

    tab.reload()  // Otherwise the change that it has just shown would stop the next press.
    tab.click("Accept part of Alder's {nitrate}")
    expect preview(tab) == ["29 free", "We can accept a whole number from 1 to 29."]
    tab.type("Samples a day", "30")
    expect preview(tab) == ["30 asked", refused]
    tab.type("Samples a day", "29")
    expect preview(tab) == ["29 to accept", "We'd have promised 29 of our 29 spare."]
    tab.click("Accept this many")
    expect promised_by(birch) == ["Alder 29"]
  })
}

test "no part is offered if spare capacity has fallen to what's already promised" with test_tabs {
  play(() => {
    (alder, _, elm) = alder_birch_and_elm()
    spare: Samples = each(0, 15)
    if spare > 0 { agree(alder, elm, 15, arsenic) }
    _ = asked(alder, elm, 25, arsenic)
    set_figures(elm, 0, spare, arsenic)
    tab = elm.staff.open_tab("/requests")
    expect tab.is_visible("We can't accept, since we now have only {spare} to spare.")
    expect tab.texts(css(".to-answer button")) == ["Decline"]
  })
}

const part_of_alders = "Accept part of Alder's Arsenic"

test "the bar and the sentence follow the number that's typed" with test_tabs {
  play(() => {
    (alder, birch, elm) = alder_birch_and_elm()
    agree(birch, elm, 30, arsenic)
    _ = asked(alder, elm, 25, arsenic)
    tab = elm.staff.open_tab("/requests")
    (others, if_closed) = ("30 promised to others", "short if those labs all closed at once.")
    whole: List<Text> = [
      others,
      "25 asked",
      "We'd have promised 55 of our 40 spare, and be 15 {if_closed}",
    ]
    expect preview(tab) == whole

    tab.click(part_of_alders)
    expect tab.is_focused("Samples a day") and not tab.is_visible("Accept Alder's Arsenic")
    tab.type("Samples a day", "10")
    expect preview(tab) == [others, "10 to accept", "We'd have promised 40 of our 40 spare."]
    expect tab.count(css(".to-answer :is(.warning, .excess)")) == 0
    tab.click("Cancel")
    expect preview(tab) == whole and tab.is_focused(part_of_alders)

    tab.click(part_of_alders)
    expect tab.value("Samples a day") == ""
    tab.type("Samples a day", "20")
    expect preview(tab)
      == [others, "20 to accept", "We'd have promised 50 of our 40 spare, and be 10 {if_closed}"]
    tab.type("Note to them (optional)", "One analyst until May")
    tab.click("Accept this many")
    expect tab.is_visible("We now stand by for Alder.") and preview(tab).is_empty()
    expect birch.staff.send(Server.planning.overview())[0].cover.firm == 24
    for theirs in [tab, alder.staff.open_tab("/requests")] {
      expect theirs.texts(css(".history li :is(p, blockquote)"))[..2] == [
        "Elm accepted Alder's request in part, and promised 20 of the 25 samples a day of Arsenic",
        "One analyst until May",
      ]
    }
  })
}

test "a number that can't be accepted isn't drawn, and is refused at its field" with test_tabs {
  play(() => {
    (alder, _, elm) = alder_birch_and_elm()
    agree(alder, elm, 15, arsenic)
    _ = asked(alder, elm, 30, arsenic)
    (tab, field) = (elm.staff.open_tab("/requests"), "Samples a day, as the new total")
    tab.click(part_of_alders)
    tab.type(field, "20")
    tab.type(field, each("", "0", "15", "31", "20.5", "some"))
    expect preview(tab)
      == ["15 promised to them", "25 free", "We can accept a whole number from 16 to 30."]
    tab.click("Accept this many")
    expect tab.count(css(".field-error")) == 1 and open_count(elm) == 1 and told(elm).size == 3

    tab.type(field, "16")
    expect preview(tab) == ["16 to accept", "24 free", "We'd have promised 16 of our 40 spare."]
    tab.press_in(field, "enter")
    expect promised_by(elm, arsenic) == ["Alder 16"]
  })
}

test "a number that was typed for one request isn't sent for the one that replaces it"
    with test_tabs {
  play(() => {
    (alder, _, elm) = alder_birch_and_elm()
    seen = asked(alder, elm, 25, arsenic)
    tab = elm.staff.open_tab("/requests")
    tab.click(part_of_alders)
    tab.type("Samples a day", "15")
    tab.set_network(:late_request(5s))
    tab.click("Accept this many")
    alder.staff.send(Server.requests.withdraw(Seen.of(seen.asked)))
    _ = asked(alder, elm, 20, arsenic)
    tab.set_network(:ok)
    wait(30s)
    expect promised_by(elm, arsenic).is_empty() and not tab.is_visible("We now stand by for Alder.")
    expect preview(tab) == ["20 asked", "20 free", "We'd have promised 20 of our 40 spare."]

    tab.click(part_of_alders)
    tab.type("Samples a day", "15")
    tab.click("Accept this many")
    expect told(alder)[0].contains("promised 15 of the 20 samples")
  })
}

test "someone entering a part is stopped once if a colleague promises more meanwhile"
    with test_tabs {
  play(() => {
    (alder, birch, elm) = alder_birch_and_elm()
    _ = asked(alder, elm, 25, arsenic)
    tab = colleague_at(elm, "di").open_tab("/requests")
    tab.click(part_of_alders)
    tab.type("Samples a day", "15")
    agree(birch, elm, 30, arsenic)
    expect becomes_true(15s, () => tab.count(css(".consequence.warning")) == 1)
    tab.click("Accept this many")
    expect promised_by(elm, arsenic) == ["Birch 30"]
    tab.click("Accept this many")
    expect promised_by(elm, arsenic).sorted() == ["Alder 15", "Birch 30"]
  })
}

// ## Several answers in a row

const stopped =
  "That wasn't saved, because this has changed since you opened it. Please check it and try again."

// Alder, Birch and Cedar have each asked Elm for 20 of its 40 spare.
fn elm_asked_by_three() -> (TestLab, List<TestLab>) {
  elm = network_lab("Elm", 0, 40, arsenic)
  askers = ["Alder", "Birch", "Cedar"].map(name => network_lab(name, 50, 0, arsenic))
  for asker in askers { asker.staff.send(asking(elm, 20, arsenic)) }
  (elm, askers)
}

fn accept_part_in(tab: BrowserTab, name: Str, samples: Int, note: Str = "", test: Str = arsenic) {
  tab.click("Accept part of {name}'s {test}")
  tab.type(css("[name=samples]"), "{samples}")
  tab.type("Note to them (optional)", note)
  tab.click("Accept this many")
}

test "a lab accepts several requests in a row, in whole or in part" with test_tabs {
  play(() => {
    (elm, askers) = elm_asked_by_three()
    tab = elm.staff.open_tab("/requests")
    tab.click("Accept Alder's Arsenic")
    accept_part_in(tab, "Birch", 15, "Glad to")
    expect not tab.is_visible(stopped)
    expect tab.texts(css(".consequence")) == [
      "We'd have promised 55 of our 40 spare, and be 15 short if those labs all closed at once.",
    ]
    tab.click("Accept Cedar's Arsenic")
    expect promised_by(elm, arsenic) == ["Alder 20", "Birch 15", "Cedar 20"]
    expect told(askers[1])[0].ends_with("promised 15 of the 20 samples a day of Arsenic: Glad to")
  })
}

test "a double click accepts one request, and a colleague's answer stops the next press once"
    with test_tabs {
  play(() => {
    (elm, _) = elm_asked_by_three()
    (di, tab) = (colleague_at(elm, "di"), elm.staff.open_tab("/requests"))
    tab.double_click("Accept Alder's Arsenic")
    wait(3s)
    expect promised_by(elm, arsenic) == ["Alder 20"] and not tab.is_visible(stopped)

    di.open_tab("/requests").click("Accept Birch's Arsenic")
    wait(3s)
    tab.click("Accept Cedar's Arsenic")
    expect promised_by(elm, arsenic) == ["Alder 20", "Birch 20"] and tab.is_visible(stopped)
    tab.click("Accept Cedar's Arsenic")
    expect promised_by(elm, arsenic) == ["Alder 20", "Birch 20", "Cedar 20"]
  })
}

test "an acceptance that's still on its way doesn't stop the next" with test_tabs {
  play(() => {
    (elm, _) = elm_asked_by_three()
    tab = elm.staff.open_tab("/requests")
    tab.set_network(each(:late_request(1500ms), :late_reply(1500ms), :lost_reply(1)))
    tab.click("Accept Alder's Arsenic")
    wait(600ms)
    tab.click("Accept Birch's Arsenic")
    wait(10s)
    tab.click("Accept Cedar's Arsenic")
    expect promised_by(elm, arsenic) == ["Alder 20", "Birch 20", "Cedar 20"]
  })
}

table Card   | asker: Str | asker_at: Int | test: Str {
  alder      | "Alder"    | 0             | "Arsenic"
  birch      | "Birch"    | 1             | "Arsenic"
  cedar      | "Cedar"    | 2             | "Arsenic"
  alder_pfas | "Alder"    | 0             | "PFAS"
  birch_pfas | "Birch"    | 1             | "PFAS"
}

// What someone else does about a card, and when that lands, around a press on Elm's screen.
type Deed = nothing | colleague_accepts | colleague_adds_spare | asker_reduces | asker_asks_again
type Timing = before_the_press | before_the_save | after_the_save
data Press { card: Card, is_part: Bool, deed: Deed, deed_on: Card, timing: Timing }
type Presses = List<Press> where it.size <= 10

// `is_changed` says that someone else has changed what the card shows, since it was last pressed.
data ModelCard { is_open: Bool = true, is_changed: Bool = false, asked: Int = 20, promised: Int }

// Elm's screen as it should be, and the people who act around it.
data Inbox { elm: TestLab, di: TestClient, askers: List<TestLab>, cards: List<ModelCard> }

fn Inbox.let_someone_else(edit self, deed: Deed, card: Card) {
  (asker, was) = (copy @askers[card.asker_at], copy @cards[Int(card)])
  match deed {
    :colleague_accepts if was.is_open => {
      open = @di.send(Server.requests.open()).map(it => copy it.terms)
      pairing = Pairing { backup_id: @elm.id, test: card.test, asker_id: asker.id }
      terms = open.first_where(it => it.asked.pairing == pairing) else panic("it's open")
      @di.send(Server.requests.accept(Seen.of(terms)))
      @cards[Int(card)] = ModelCard { ..was, is_open: false, promised: was.asked }
    }
    :colleague_adds_spare => {
      spare = @di.send(Server.planning.plan(card.test)).ours.spare
      set_figures(TestLab { id: @elm.id, staff: @di }, 0, spare + 1, card.test)
      @cards[Int(card)].is_changed = true
    }
    :asker_reduces if was.promised > 1 => {
      seen = standing(asker, @elm, was.promised, card.test)
      asker.staff.send(Server.promises.reduce(seen, was.promised - 1))
      @cards[Int(card)].promised -= 1
    }
    :asker_asks_again if not was.is_open => {
      asker.staff.send(asking(@elm, was.promised + 20, card.test))
      @cards[Int(card)] = ModelCard { asked: was.promised + 20, promised: was.promised }
      return
    }
    else => return
  }

  for other in Card.all {
    if other != card and other.test == card.test { @cards[Int(other)].is_changed = true }
  }
}

// A press answers the card, unless someone else has changed it. Either way, it's then been seen.
fn ModelCard.press(edit self, samples: Int) {
  if @is_open and not @is_changed { (@is_open, @promised) = (false, samples) }
  @is_changed = false
}

fn Inbox.press_in(edit self, tab: BrowserTab, press: Press) {
  Press { card, is_part, deed, deed_on, timing } = press
  if timing is :before_the_press {
    @let_someone_else(deed, deed_on)
    wait(3s)
  }

  shown = copy @cards[Int(card)]
  if not shown.is_open { return }
  samples = if is_part { shown.asked - 5 } else { shown.asked }
  tab.set_network(if timing is :before_the_save { :late_request(1s) } else { :late_reply(1s) })
  if is_part {
    accept_part_in(tab, card.asker, samples, test: card.test)
  } else {
    tab.click("Accept {card.asker}'s {card.test}")
  }

  // A press on a card that shows a change is stopped at once, so nothing can overtake it.
  is_overtaken = timing is :before_the_save and not shown.is_changed
  if is_overtaken { @let_someone_else(deed, deed_on) }
  @cards[Int(card)].press(samples)
  if timing is not :before_the_press and not is_overtaken { @let_someone_else(deed, deed_on) }
  tab.set_network(:ok)
  wait(3s)
  if tab.is_visible("Cancel") { tab.click("Cancel") }
}

test "an answer is stopped once by someone else's change, and never by one's own" (presses: Presses)
    with test_tabs {
  set_time_limit(5m)
  play(() => {
    elm = network_lab("Elm", 0, 900, arsenic)
    askers = ["Alder", "Birch", "Cedar"].map(name => network_lab(name, 900, 0, arsenic))
    for lab in askers + [elm] { list_test(lab, pfas, 900, 900) }

    // Birch asks to raise its promises, so accepting adds less than it asks for.
    cards = Card.all.map(card => ModelCard { promised: if card.asker == "Birch" { 3 } else { 0 } })
    for card in Card.all {
      if card.asker == "Birch" { agree(askers[card.asker_at], elm, 3, card.test) }
      askers[card.asker_at].staff.send(asking(elm, 20, card.test))
    }

    tab = elm.staff.open_tab("/requests")
    var inbox = Inbox { elm, di: colleague_at(elm, "di"), askers, cards }
    for press in presses {
      inbox.press_in(tab, press)
      for card in Card.all {
        ours = elm.staff.send(Server.planning.plan(card.test)).ours
        expect ours.promised_to(askers[card.asker_at].id) == inbox.cards[Int(card)].promised
      }
    }
  })
}
