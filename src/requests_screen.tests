// Answering requests through the page.
import calls { Seen }
import test_tabs { BrowserTab, becomes_true, css }
import server/scenarios { wait }
import ../share/network { Samples }
import ./main { play }
import ./planning
import ./requests
import ./testing/lab_helpers { TestLab, arsenic, colleague_at, network_lab, nitrate, set_figures }
import ./testing/promise_helpers {
  accept_part_in, agree, asked, asking, open_count, promised_by, told,
}
import ./testing/sample_regions { alder_birch_and_elm }

with scenarios

// The parts of a request's bar, and the sentence below it.
fn preview(tab: BrowserTab) -> List<Text> {
  tab.texts(css(".to-answer :is(.slices > span, .consequence)"))
}

test "a lab sees what each request would commit it to, and answers" with test_tabs {
  play(() => {
    (alder, birch) = (network_lab("Alder", 40, 0), network_lab("Birch", 9, 40))
    (cedar, elm) = (network_lab("Cedar", 30, 9), network_lab("Elm", 5, 0))
    agree(alder, birch, 10)
    agree(elm, birch, 5)
    alder.staff.send(asking(birch, 30))
    cedar.staff.send(asking(birch, 28))
    birch.staff.send(asking(cedar, 9))

    tab = birch.staff.open_tab("/requests")
    expect tab.texts(css("nav .count")) == ["2"]
    expect tab.texts(css(".consequence")) == [
      "We'd have promised 35 of our 40 spare.",
      "We'd have promised 43 of our 40 spare, and be 3 short if those labs all closed at once.",
    ]
    expect tab.is_visible("This would replace the 10 that we've promised them.")

    tab.click("Accept Alder's {nitrate}")
    expect tab.texts(css(".to-answer .slice")) == ["35 promised to others", "28 asked"]
    tab.click("Decline Cedar's {nitrate}")
    tab.type("Note to them (optional)", "We're full.")
    tab.click("Decline the request")
    expect promised_by(birch) == ["Alder 30", "Elm 5"] and tab.count(css("nav .count")) == 0
    expect cedar.staff.open_tab("/requests").texts(css(".history blockquote")) == ["We're full."]

    tab.click("Withdraw {nitrate} from Cedar")
    expect cedar.staff.send(Server.requests.open()).is_empty()
  })
}

test "a request that no longer fits loses its Accept button, but part of it can be accepted"
    with test_tabs {
  play(() => {
    (alder, birch) = (network_lab("Alder", 40, 0), network_lab("Birch", 0, 30))
    _ = asked(alder, birch, 30)
    tab = birch.staff.open_tab("/requests")
    expect tab.is_visible("Accept Alder's {nitrate}")
    set_figures(birch, 0, 29)
    refused = "We can't accept that many, since we now have only 29 to spare."
    expect becomes_true(15s, () => tab.is_visible(refused))
    expect not tab.is_visible("Accept Alder's {nitrate}")

    tab.reload()  // Otherwise the change that it has just shown would stop the next press.
    tab.click("Accept part of Alder's {nitrate}")
    expect preview(tab) == ["29 free", "We can accept a whole number from 1 to 29."]
    tab.type("Samples a day", "30")
    expect preview(tab) == ["30 asked", refused]
    tab.type("Samples a day", "29")
    expect preview(tab) == ["29 to accept", "We'd have promised 29 of our 29 spare."]
    tab.click("Accept this many")
    expect promised_by(birch) == ["Alder 29"]
  })
}

test "no part is offered if spare capacity has fallen to what's already promised" with test_tabs {
  play(() => {
    (alder, _, elm) = alder_birch_and_elm()
    spare: Samples = each(0, 15)
    if spare > 0 { agree(alder, elm, 15, arsenic) }
    _ = asked(alder, elm, 25, arsenic)
    set_figures(elm, 0, spare, arsenic)
    tab = elm.staff.open_tab("/requests")
    expect tab.is_visible("We can't accept, since we now have only {spare} to spare.")
    expect tab.texts(css(".to-answer button")) == ["Decline"]
  })
}

const part_of_alders = "Accept part of Alder's Arsenic"

test "the bar and the sentence follow the number that's typed" with test_tabs {
  play(() => {
    (alder, birch, elm) = alder_birch_and_elm()
    agree(birch, elm, 30, arsenic)
    _ = asked(alder, elm, 25, arsenic)
    tab = elm.staff.open_tab("/requests")
    (others, if_closed) = ("30 promised to others", "short if those labs all closed at once.")
    whole: List<Text> = [
      others,
      "25 asked",
      "We'd have promised 55 of our 40 spare, and be 15 {if_closed}",
    ]
    expect preview(tab) == whole

    tab.click(part_of_alders)
    expect tab.is_focused("Samples a day") and not tab.is_visible("Accept Alder's Arsenic")
    tab.type("Samples a day", "10")
    expect preview(tab) == [others, "10 to accept", "We'd have promised 40 of our 40 spare."]
    expect tab.count(css(".to-answer :is(.warning, .excess)")) == 0
    tab.click("Cancel")
    expect preview(tab) == whole and tab.is_focused(part_of_alders)

    tab.click(part_of_alders)
    expect tab.value("Samples a day") == ""
    tab.type("Samples a day", "20")
    expect preview(tab)
      == [others, "20 to accept", "We'd have promised 50 of our 40 spare, and be 10 {if_closed}"]
    tab.type("Note to them (optional)", "One analyst until May")
    tab.click("Accept this many")
    expect tab.is_visible("We now stand by for Alder.") and preview(tab).is_empty()
    expect birch.staff.send(Server.planning.overview())[0].cover.firm == 24
    for theirs in [tab, alder.staff.open_tab("/requests")] {
      expect theirs.texts(css(".history li :is(p, blockquote)"))[..2] == [
        "Elm accepted Alder's request in part, and promised 20 of the 25 samples a day of Arsenic",
        "One analyst until May",
      ]
    }
  })
}

test "a number that can't be accepted isn't drawn, and is refused at its field" with test_tabs {
  play(() => {
    (alder, _, elm) = alder_birch_and_elm()
    agree(alder, elm, 15, arsenic)
    _ = asked(alder, elm, 30, arsenic)
    (tab, field) = (elm.staff.open_tab("/requests"), "Samples a day, as the new total")
    tab.click(part_of_alders)
    tab.type(field, "20")
    tab.type(field, each("", "0", "15", "31", "20.5", "some"))
    expect preview(tab)
      == ["15 promised to them", "25 free", "We can accept a whole number from 16 to 30."]
    tab.click("Accept this many")
    expect tab.count(css(".field-error")) == 1 and open_count(elm) == 1 and told(elm).size == 3

    tab.type(field, "16")
    expect preview(tab) == ["16 to accept", "24 free", "We'd have promised 16 of our 40 spare."]
    tab.press_in(field, "enter")
    expect promised_by(elm, arsenic) == ["Alder 16"]
  })
}

test "a number that was typed for one request isn't sent for the one that replaces it"
    with test_tabs {
  play(() => {
    (alder, _, elm) = alder_birch_and_elm()
    seen = asked(alder, elm, 25, arsenic)
    tab = elm.staff.open_tab("/requests")
    tab.click(part_of_alders)
    tab.type("Samples a day", "15")
    tab.set_network(:late_request(5s))
    tab.click("Accept this many")
    alder.staff.send(Server.requests.withdraw(Seen.of(seen.asked)))
    _ = asked(alder, elm, 20, arsenic)
    tab.set_network(:ok)
    wait(30s)
    expect promised_by(elm, arsenic).is_empty() and not tab.is_visible("We now stand by for Alder.")
    expect preview(tab) == ["20 asked", "20 free", "We'd have promised 20 of our 40 spare."]

    tab.click(part_of_alders)
    tab.type("Samples a day", "15")
    tab.click("Accept this many")
    expect told(alder)[0].contains("promised 15 of the 20 samples")
  })
}

test "someone entering a part is stopped once if a colleague promises more meanwhile"
    with test_tabs {
  play(() => {
    (alder, birch, elm) = alder_birch_and_elm()
    _ = asked(alder, elm, 25, arsenic)
    tab = colleague_at(elm, "di").open_tab("/requests")
    tab.click(part_of_alders)
    tab.type("Samples a day", "15")
    agree(birch, elm, 30, arsenic)
    expect becomes_true(15s, () => tab.count(css(".consequence.warning")) == 1)
    tab.click("Accept this many")
    expect promised_by(elm, arsenic) == ["Birch 30"]
    tab.click("Accept this many")
    expect promised_by(elm, arsenic).sorted() == ["Alder 15", "Birch 30"]
  })
}

// ## Several answers in a row

const stopped =
  "That wasn't saved, because this has changed since you opened it. Please check it and try again."

// Alder, Birch and Cedar have each asked Elm for 20 of its 40 spare.
fn elm_asked_by_three() -> (TestLab, List<TestLab>) {
  elm = network_lab("Elm", 0, 40, arsenic)
  askers = ["Alder", "Birch", "Cedar"].map(name => network_lab(name, 50, 0, arsenic))
  for asker in askers { asker.staff.send(asking(elm, 20, arsenic)) }
  (elm, askers)
}

test "a lab accepts several requests in a row, in whole or in part" with test_tabs {
  play(() => {
    (elm, askers) = elm_asked_by_three()
    tab = elm.staff.open_tab("/requests")
    tab.click("Accept Alder's Arsenic")
    accept_part_in(tab, "Birch", 15, "Glad to")
    expect not tab.is_visible(stopped)
    expect tab.texts(css(".consequence")) == [
      "We'd have promised 55 of our 40 spare, and be 15 short if those labs all closed at once.",
    ]
    tab.click("Accept Cedar's Arsenic")
    expect promised_by(elm, arsenic) == ["Alder 20", "Birch 15", "Cedar 20"]
    expect told(askers[1])[0].ends_with("promised 15 of the 20 samples a day of Arsenic: Glad to")
  })
}

test "a double click accepts one request, and a colleague's answer stops the next press once"
    with test_tabs {
  play(() => {
    (elm, _) = elm_asked_by_three()
    (di, tab) = (colleague_at(elm, "di"), elm.staff.open_tab("/requests"))
    tab.double_click("Accept Alder's Arsenic")
    wait(3s)
    expect promised_by(elm, arsenic) == ["Alder 20"] and not tab.is_visible(stopped)

    di.open_tab("/requests").click("Accept Birch's Arsenic")
    wait(3s)
    tab.click("Accept Cedar's Arsenic")
    expect promised_by(elm, arsenic) == ["Alder 20", "Birch 20"] and tab.is_visible(stopped)
    tab.click("Accept Cedar's Arsenic")
    expect promised_by(elm, arsenic) == ["Alder 20", "Birch 20", "Cedar 20"]
  })
}

test "an acceptance that's still on its way doesn't stop the next" with test_tabs {
  play(() => {
    (elm, _) = elm_asked_by_three()
    tab = elm.staff.open_tab("/requests")
    tab.set_network(each(:late_request(1500ms), :late_reply(1500ms), :lost_reply(1)))
    tab.click("Accept Alder's Arsenic")
    wait(600ms)
    tab.click("Accept Birch's Arsenic")
    wait(10s)
    tab.click("Accept Cedar's Arsenic")
    expect promised_by(elm, arsenic) == ["Alder 20", "Birch 20", "Cedar 20"]
  })
}
