// Random presses on the Requests screen, with other people acting around each, against a plain
// model of which presses are stopped.
import calls { Seen }
import test_tabs { BrowserTab }
import server/scenarios { TestClient, wait }
import ./main { play }
import ./planning
import ./promises
import ./requests
import ./rows { Pairing }
import ./testing/lab_helpers {
  TestLab, arsenic, colleague_at, list_test, network_lab, pfas, set_figures,
}
import ./testing/promise_helpers { accept_part_in, agree, asking, seen_promise }

with scenarios

table Card   | asker: Str | asker_at: Int | test: Str {
  alder      | "Alder"    | 0             | "Arsenic"
  birch      | "Birch"    | 1             | "Arsenic"
  cedar      | "Cedar"    | 2             | "Arsenic"
  alder_pfas | "Alder"    | 0             | "PFAS"
  birch_pfas | "Birch"    | 1             | "PFAS"
}

// What someone else does about a card, and when that lands, around a press on Elm's screen.
type Deed = nothing | colleague_accepts | colleague_adds_spare | asker_reduces | asker_asks_again
type Timing = before_the_press | before_the_save | after_the_save
data Press { card: Card, is_part: Bool, deed: Deed, deed_on: Card, timing: Timing }
type Presses = List<Press> where it.size <= 10

// `is_changed` says that someone else has changed what the card shows, since it was last pressed.
data ModelCard { is_open: Bool = true, is_changed: Bool = false, asked: Int = 20, promised: Int }

// Elm's screen as it should be, and the people who act around it.
data Inbox { elm: TestLab, di: TestClient, askers: List<TestLab>, cards: List<ModelCard> }

fn Inbox.let_someone_else(edit self, deed: Deed, card: Card) {
  (asker, was) = (copy @askers[card.asker_at], copy @cards[Int(card)])
  match deed {
    :colleague_accepts if was.is_open => {
      open = @di.send(Server.requests.open()).map(it => copy it.terms)
      pairing = Pairing { backup_id: @elm.id, test: card.test, asker_id: asker.id }
      terms = open.first_where(it => it.asked.pairing == pairing) else panic("it's open")
      @di.send(Server.requests.accept(Seen.of(terms)))
      @cards[Int(card)] = ModelCard { ..was, is_open: false, promised: was.asked }
    }
    :colleague_adds_spare => {
      spare = @di.send(Server.planning.plan(card.test)).ours.spare
      set_figures(TestLab { id: @elm.id, staff: @di }, 0, spare + 1, card.test)
      @cards[Int(card)].is_changed = true
    }
    :asker_reduces if was.promised > 1 => {
      seen = seen_promise(asker, @elm, was.promised, card.test)
      asker.staff.send(Server.promises.reduce(seen, was.promised - 1))
      @cards[Int(card)].promised -= 1
    }
    :asker_asks_again if not was.is_open => {
      asker.staff.send(asking(@elm, was.promised + 20, card.test))
      @cards[Int(card)] = ModelCard { asked: was.promised + 20, promised: was.promised }
      return
    }
    else => return
  }

  for other in Card.all {
    if other != card and other.test == card.test { @cards[Int(other)].is_changed = true }
  }
}

// A press answers the card, unless someone else has changed it. Either way, it's then been seen.
fn ModelCard.press(edit self, samples: Int) {
  if @is_open and not @is_changed { (@is_open, @promised) = (false, samples) }
  @is_changed = false
}

fn Inbox.press_in(edit self, tab: BrowserTab, press: Press) {
  Press { card, is_part, deed, deed_on, timing } = press
  if timing is :before_the_press {
    @let_someone_else(deed, deed_on)
    wait(3s)
  }

  shown = copy @cards[Int(card)]
  if not shown.is_open { return }
  samples = if is_part { shown.asked - 5 } else { shown.asked }
  tab.set_network(if timing is :before_the_save { :late_request(1s) } else { :late_reply(1s) })
  if is_part {
    accept_part_in(tab, card.asker, samples, test: card.test)
  } else {
    tab.click("Accept {card.asker}'s {card.test}")
  }

  // A press on a card that shows a change is stopped at once, so nothing can overtake it.
  is_overtaken = timing is :before_the_save and not shown.is_changed
  if is_overtaken { @let_someone_else(deed, deed_on) }
  @cards[Int(card)].press(samples)
  if timing is not :before_the_press and not is_overtaken { @let_someone_else(deed, deed_on) }
  tab.set_network(:ok)
  wait(3s)
  if tab.is_visible("Cancel") { tab.click("Cancel") }
}

test "an answer is stopped once by someone else's change, and never by one's own" (presses: Presses)
    with test_tabs {
  set_time_limit(5m)
  play(() => {
    elm = network_lab("Elm", 0, 900, arsenic)
    askers = ["Alder", "Birch", "Cedar"].map(name => network_lab(name, 900, 0, arsenic))
    for lab in askers + [elm] { list_test(lab, pfas, 900, 900) }

    // Birch asks to raise its promises, so accepting adds less than it asks for.
    cards = Card.all.map(card => ModelCard { promised: if card.asker == "Birch" { 3 } else { 0 } })
    for card in Card.all {
      if card.asker == "Birch" { agree(askers[card.asker_at], elm, 3, card.test) }
      askers[card.asker_at].staff.send(asking(elm, 20, card.test))
    }

    tab = elm.staff.open_tab("/requests")
    var inbox = Inbox { elm, di: colleague_at(elm, "di"), askers, cards }
    for press in presses {
      inbox.press_in(tab, press)
      for card in Card.all {
        ours = elm.staff.send(Server.planning.plan(card.test)).ours
        expect ours.promised_to(askers[card.asker_at].id) == inbox.cards[Int(card)].promised
      }
    }
  })
}
