// Asking and answering, by calls to the server. requests_screen.tests does it through the page.
import json
import server/scenarios { checkpoint, kill, start, wait }
import ./colleagues
import ./listings
import ./main { play }
import ./testing/account_helpers { mail_to, refusal, signed_in }
import ./testing/lab_helpers {
  TestLab, arsenic, ask_to_join, coliform, colleague_at, list_test, network_lab, nitrate, seen_at,
  set_figures, waiting_lab,
}
import ./testing/promise_helpers {
  accepting_part, agree, asked, asking, newest_terms, open_count, promised_by, told,
}
import ./testing/sample_regions { alder_birch_and_elm }
import ./trials

with scenarios

test "only the lab that was asked can accept or decline, and only the asker can withdraw" {
  play(() => {
    (alder, birch) = (network_lab("Alder", 40, 0), network_lab("Birch", 0, 30))
    (cedar, terms) = (network_lab("Cedar", 0, 90), asked(alder, birch, 30))
    accepting = Server.requests.accept(Seen.of(terms))
    for call in [copy accepting, Server.requests.decline(Seen.of(terms.asked))] {
      expect refusal(alder.staff, call) == "Only the lab that was asked can answer a request."
      expect refusal(cedar.staff, call) == "That request is no longer open."
      expect refusal(signed_in("admin"), call).starts_with("That's only for a lab's staff")
    }

    expect refusal(birch.staff, Server.requests.withdraw(Seen.of(terms.asked)))
      == "Only the lab that asked can withdraw a request."
    expect promised_by(birch).is_empty() and cedar.staff.send(Server.requests.open()).is_empty()

    birch.staff.send(accepting)
    expect promised_by(birch) == ["Alder 30"]
    expect refusal(birch.staff, accepting) == "That request is no longer open."
  })
}

test "someone who has only asked to join a lab, or has been removed, can't act for it" {
  play(() => {
    (alder, birch) = (network_lab("Alder", 40, 9), network_lab("Birch", 9, 30))
    (theirs, ours) = (asked(alder, birch, 30), asked(birch, alder, 9))
    di = colleague_at(birch, "di")
    birch.staff.send(Server.colleagues.remove(seen_at(birch, "di")))
    if each(true, false) { ask_to_join(di, birch) }

    for call in [
      Server.requests.accept(Seen.of(theirs)),
      accepting_part(theirs, 15),
      Server.requests.decline(Seen.of(theirs.asked)),
      Server.requests.withdraw(Seen.of(ours.asked)),
      asking(alder, 5),
    ] {
      expect di.send(call) fails e and e.kind is :forbidden
    }

    expect di.send(Server.history.list(none)) fails e and e.kind is :forbidden
  })
}

test "a request is refused, with the reason, if it could never be kept" {
  play(() => {
    (alder, birch) = (network_lab("Alder", 40, 50), network_lab("Birch", 0, 30))
    cedar = waiting_lab("Cedar")
    list_test(cedar, nitrate, 10, 90)
    list_test(alder, coliform, 10, 0)
    expect refusal(alder.staff, asking(birch, 31)) == "They only have 30 a day to spare."
    expect refusal(alder.staff, asking(birch, 41)) == "Your lab only runs 40 a day."
    expect refusal(alder.staff, asking(birch, 5, coliform)) == "They only have 0 a day to spare."
    expect refusal(alder.staff, asking(alder, 5)) == "A lab can't back itself up."
    expect refusal(alder.staff, asking(cedar, 5)) == "There's no such lab in the network."
    expect refusal(cedar.staff, asking(birch, 5)).starts_with("That's only for labs that")

    alder.staff.send(asking(birch, 10))
    expect refusal(alder.staff, asking(birch, 20)).starts_with("Your lab has already asked them.")
  })
}

test "a request can't be accepted once spare capacity has fallen below it" {
  play(() => {
    (alder, birch) = (network_lab("Alder", 40, 0), network_lab("Birch", 0, 30))
    _ = asked(alder, birch, 30)
    set_figures(birch, 0, 29)
    expect refusal(birch.staff, Server.requests.accept(Seen.of(newest_terms(birch))))
      == "That's more than your spare capacity, which is now 29 a day."
  })
}

test "two labs can be promised the same capacity, but one lab can't be promised it twice" {
  play(() => {
    (alder, birch) = (network_lab("Alder", 60, 0), network_lab("Birch", 0, 30))
    agree(alder, birch, 20)
    agree(network_lab("Cedar", 30, 0), birch, 30)
    expect refusal(alder.staff, asking(birch, 20)) == "They already stand by for 20 a day."
    agree(alder, birch, 25)
    expect promised_by(birch) == ["Alder 25", "Cedar 30"]
  })
}

test "someone who saw a request for 5 can't accept or decline the 30 that replaced it" {
  play(() => {
    (alder, birch) = (network_lab("Alder", 40, 0), network_lab("Birch", 0, 30))
    seen = asked(alder, birch, 5)
    alder.staff.send(Server.requests.withdraw(Seen.of(seen.asked)))
    _ = asked(alder, birch, 30)
    for call in [
      Server.requests.accept(Seen.of(seen)),
      Server.requests.decline(Seen.of(seen.asked)),
    ] {
      expect birch.staff.send(call) fails e and e.code == "changed_elsewhere"
    }
  })
}

test "what a page says that it has accepted has to account for the whole change" {
  play(() => {
    (alder, birch, elm) = alder_birch_and_elm()
    seen = Seen.of(asked(alder, elm, 25, arsenic))
    agree(birch, elm, 10, arsenic)
    for accepted_here in [0, 9, 11, Int.max_value(), Int.min_value()] {
      expect elm.staff.send(Server.requests.accept(seen, accepted_here)) fails e
        and e.kind is :invalid
    }

    elm.staff.send(Server.requests.accept(seen, 10))
    expect promised_by(elm, arsenic) == ["Alder 25", "Birch 10"]
  })
}

// ## Accepting part

const asked_for_25 = "Alder asked Elm to stand by for 25 samples a day of Arsenic"
const accepted_15 = "Elm accepted Alder's request in part, and promised 15 of the 25 samples a day of Arsenic: One analyst until May"

test "accepting part makes that promise, closes the request and tells both labs" {
  play(() => {
    (alder, _, elm) = alder_birch_and_elm()
    _ = colleague_at(alder, "di")
    terms = asked(alder, elm, 25, arsenic)
    wait(1m)

    since = checkpoint()
    elm.staff.send(accepting_part(terms, 15, "One analyst until May"))
    for name in ["alder", "di"] {
      expect mail_to(name, since) == ["Elm has accepted your request for Arsenic in part."]
    }

    expect since.outgoing_calls("MAIL di@example.com")[0].body.lines()[1..]
      == ["", "Sign in to see more: https://app.example"]
    expect mail_to("elm", since).is_empty()

    if each(false, true) {
      kill()
      start([])
    }

    expect promised_by(elm, arsenic) == ["Alder 15"]
    for lab in [alder, elm] {
      expect open_count(lab) == 0 and told(lab) == [accepted_15, asked_for_25]
    }

    expect signed_in("admin").send(Server.trials.run([alder.id])).tests[0].needs[0].uncovered == 35
  })
}

test "a part is a whole number from 1 to what was asked" {
  play(() => {
    (alder, _, elm) = alder_birch_and_elm()
    terms = asked(alder, elm, 25, arsenic)
    expect refusal(elm.staff, accepting_part(terms, 26)) == "They only asked for 25 a day."

    // These don't fit the export's type, so they're sent by hand.
    for samples in ["0", "-1", "2.5", "null"] { expect send_by_hand(elm, terms, samples) == 400 }

    expect promised_by(elm, arsenic).is_empty()
    for lab in [alder, elm] { expect open_count(lab) == 1 and told(lab) == [asked_for_25] }

    expect send_by_hand(elm, terms, "1") == 200 and promised_by(elm, arsenic) == ["Alder 1"]
    expect told(alder)[0].ends_with("promised 1 of the 25 samples a day of Arsenic")
  })
}

fn send_by_hand(backup: TestLab, terms: Terms, samples: Str) -> Int {
  Terms { asked: Asked { id, pairing, samples: asked_for }, spare, promised_to_others } = terms
  request = "\{\"id\":\"{id}\",\"pairing\":{json.encode(pairing)},\"samples\":{asked_for}}"
  seen = "\{\"asked\":{request},\"spare\":{spare},\"promised_to_others\":{promised_to_others}}"
  backup.staff.with_header("idempotency-key", "accept-{samples}")
    .post("/_calls/requests/accept_part", "\{\"seen\":{seen},\"samples\":{samples}}")
    .status()
}

test "entering the full number is the same as one click, but keeps the note" {
  play(() => {
    (alder, birch, elm) = alder_birch_and_elm()
    wait(1m)

    since = checkpoint()
    agree(alder, elm, 20, arsenic)
    elm.staff.send(accepting_part(asked(birch, elm, 20, arsenic), 20, "Glad to"))
    expect promised_by(elm, arsenic) == ["Alder 20", "Birch 20"]
    expect told(alder)[0] == "Elm promised Alder 20 samples a day of Arsenic"
    expect told(birch)[0] == "Elm promised Birch 20 samples a day of Arsenic: Glad to"
    expect told(elm) == told(birch) + told(alder)
    for name in ["alder", "birch"] {
      expect mail_to(name, since) == ["Elm has accepted your request for Arsenic."]
    }
  })
}

test "part of a request to raise a promise is the new total, and has to raise it" {
  play(() => {
    (alder, _, elm) = alder_birch_and_elm()
    elm.staff.send(accepting_part(asked(alder, elm, 25, arsenic), 15, "One analyst until May"))
    terms = asked(alder, elm, 30, arsenic)
    expect refusal(elm.staff, accepting_part(terms, each(10, 15)))
      == "Enter a new total that's more than the 15 you've already promised."
    expect open_count(elm) == 1 and promised_by(elm, arsenic) == ["Alder 15"]

    elm.staff.send(accepting_part(terms, 16))
    expect promised_by(elm, arsenic) == ["Alder 16"] and told(elm) == told(alder)
    expect told(alder) == [
      "Elm accepted Alder's request in part, and promised 16 of the 30 samples a day of Arsenic",
      "Alder asked Elm to stand by for 30 samples a day of Arsenic",
      accepted_15,
      asked_for_25,
    ]
  })
}

test "once spare capacity has fallen below a request, only as much as fits can be accepted" {
  play(() => {
    (alder, _, elm) = alder_birch_and_elm()
    _ = asked(alder, elm, 25, arsenic)
    set_figures(elm, 0, 12, arsenic)
    expect refusal(elm.staff, accepting_part(newest_terms(elm), 13))
      == "That's more than your spare capacity, which is now 12 a day."
    elm.staff.send(accepting_part(newest_terms(elm), 12))
    expect promised_by(elm, arsenic) == ["Alder 12"]
  })
}

test "only the lab that was asked can accept part, and others then see just the promise" {
  play(() => {
    ((alder, birch, elm), admin) = (alder_birch_and_elm(), signed_in("admin"))
    call = accepting_part(asked(alder, elm, 25, arsenic), 15, "One analyst until May")
    expect refusal(alder.staff, call) == "Only the lab that was asked can answer a request."
    expect refusal(birch.staff, call) == "That request is no longer open."
    expect refusal(admin, call).starts_with("That's only for a lab's staff")

    elm.staff.send(call)
    for outsider in [birch.staff, admin] {
      expect outsider.send(Server.listings.at_lab(elm.id))[0].promised_to(alder.id) == 15
    }

    expect told(birch).is_empty()
    expect admin.send(Server.history.list(none)) fails e and e.kind is :forbidden
  })
}

test "part of a request that's been withdrawn isn't taken from the one that replaced it" {
  play(() => {
    (alder, _, elm) = alder_birch_and_elm()
    seen = asked(alder, elm, 25, arsenic)
    alder.staff.send(Server.requests.withdraw(Seen.of(seen.asked)))
    newer = asked(alder, elm, 20, arsenic)
    expect elm.staff.send(accepting_part(seen, 15)) fails e and e.code == "changed_elsewhere"
    expect promised_by(elm, arsenic).is_empty()

    elm.staff.send(accepting_part(newer, 15))
    for lab in [alder, elm] {
      expect told(lab)[0].contains("promised 15 of the 20 samples")
    }
  })
}
