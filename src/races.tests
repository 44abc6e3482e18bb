// Two people act at once.
import calls { Edit, ExportCall, Seen }
import tasks
import test_tabs { becomes_true }
import server/scenarios { TestClient, checkpoint, wait }
import ./history
import ./labs
import ./listings { ListedTest }
import ./main { play }
import ./people
import ./planning
import ./proposals
import ./requests
import ./rows { Figures }
import ./testing/account_helpers { id_of, invited, mail_to, signed_in }
import ./testing/lab_helpers { colleague_at, network_lab, nitrate, removing }
import ./testing/promise_helpers { accepting_part, asked, asking, promised_by }
import ./testing/trial_helpers { proposed, send_plan, sending, taking_up, to_ask }

with scenarios

// Sends the calls together, and returns which of them succeeded.
fn race<A: Owned, B: Owned>(
  one: TestClient,
  first: ExportCall<A>,
  other: TestClient,
  second: ExportCall<B>,
) -> List<Bool> {
  tasks
    .map_index(2, i => if i == 0 { one.post_call(first) } else { other.post_call(second) })
    .map(reply => reply.status() == 200)
}

test "if one colleague accepts while another lowers the capacity, just one of them succeeds" {
  play(() => {
    (alder, birch) = (network_lab("Alder", 40, 0), network_lab("Birch", 0, 30))
    (di, terms) = (colleague_at(birch, "di"), asked(alder, birch, 30))
    lowering = Edit.of(Figures { daily: 0, spare: 30 }, Figures { daily: 0, spare: 10 })
    simulate(only: [], () => {
      won = race(
        birch.staff,
        Server.requests.accept(Seen.of(terms)),
        di,
        Server.listings.update(nitrate, lowering),
      )
      ours = birch.staff.send(Server.planning.plan(nitrate)).ours
      expect won[0] != won[1]
      expect (ours.promised(), Int(ours.spare)) == if won[0] { (30, 30) } else { (0, 10) }
    })
  })
}

test "a request is either accepted or withdrawn, and never both" {
  play(() => {
    (alder, birch) = (network_lab("Alder", 40, 0), network_lab("Birch", 0, 30))
    terms = asked(alder, birch, 30)
    simulate(only: [], () => {
      won = race(
        birch.staff,
        Server.requests.accept(Seen.of(terms)),
        alder.staff,
        Server.requests.withdraw(Seen.of(terms.asked)),
      )
      expect won[0] != won[1] and promised_by(birch).is_empty() == won[1]
    })
  })
}

test "if two colleagues accept different parts at once, the promise and the history have just one" {
  play(() => {
    (alder, birch) = (network_lab("Alder", 40, 0), network_lab("Birch", 0, 30))
    (di, terms) = (colleague_at(birch, "di"), asked(alder, birch, 30))
    simulate(only: [], () => {
      won = race(birch.staff, accepting_part(terms, 10), di, accepting_part(terms, 20))
      samples = if won[0] { 10 } else { 20 }
      expect won[0] != won[1] and promised_by(birch) == ["Alder {samples}"]
      entries = alder.staff.send(Server.history.list(none)).entries
      expect entries.size == 2 and entries[0].summary.contains("promised {samples} of the 30")
    })
  })
}

test "two colleagues can't overbook their lab without one of them seeing that" {
  play(() => {
    birch = network_lab("Birch", 0, 30)
    di = colleague_at(birch, "di")
    (first, second) =
      (asked(network_lab("Alder", 30, 0), birch, 30), asked(network_lab("Cedar", 30, 0), birch, 30))
    simulate(only: [], () => {
      won = race(
        birch.staff,
        Server.requests.accept(Seen.of(first)),
        di,
        Server.requests.accept(Seen.of(second)),
      )
      expect won[0] != won[1] and promised_by(birch).size == 1
    })
  })
}

test "a lab that's removed while its request is being accepted is left with no promise" {
  play(() => {
    (alder, birch) = (network_lab("Alder", 40, 0), network_lab("Birch", 0, 30))
    (admin, terms, removal) = (signed_in("admin"), asked(alder, birch, 30), removing(alder))
    simulate(only: [], () => {
      won = race(birch.staff, Server.requests.accept(Seen.of(terms)), admin, removal)
      expect won[1] and promised_by(birch).is_empty()
    })
  })
}

test "a request that's sent as a lab's last person is disabled either stands or is refused" {
  play(() => {
    (alder, birch) = (network_lab("Alder", 40, 0), network_lab("Birch", 0, 30))
    admin = signed_in("admin")
    disabling = Server.people.set_disabled(id_of(admin, "birch"), true)
    simulate(only: [], () => {
      won = race(alder.staff, asking(birch, 30), admin, disabling)
      expect won[1] and alder.staff.send(Server.labs.unstaffed()) == [copy birch.id]
      expect alder.staff.send(Server.requests.open()).is_empty() != won[0]
    })
  })
}

test "two coordinators who send the same plan at once cause one proposal, and one mail" {
  play(() => {
    (alder, _) = (network_lab("Alder", 40, 0), network_lab("Birch", 0, 30))
    (admin, (coco, _), call) = (signed_in("admin"), invited("coco", :coordinator), sending([alder]))
    wait(1m)
    since = checkpoint()
    simulate(only: [], () => {
      expect race(admin, call, coco, call) == [true, true]
      expect proposed() == ["Alder Birch 30 waiting"] and mail_to("alder", since).size == 1
    })
  })
}

test "a plan that's sent as its backup stops listing the test leaves no proposal" {
  play(() => {
    (alder, birch) = (network_lab("Alder", 40, 0), network_lab("Birch", 0, 30))
    (admin, call) = (signed_in("admin"), sending([alder]))
    listing = Seen.of(ListedTest { test: nitrate, figures: Figures { daily: 0, spare: 30 } })
    simulate(only: [], () => {
      expect race(admin, call, birch.staff, Server.listings.remove(listing))[1]
      expect proposed().is_empty()
    })
  })
}

test "a proposal is either taken up or dismissed, and never both" {
  play(() => {
    (alder, birch) = (network_lab("Alder", 40, 0), network_lab("Birch", 0, 30))
    di = colleague_at(alder, "di")
    send_plan([alder])
    (taking, dismissing) = (taking_up(birch, 30), Server.proposals.dismiss(to_ask(birch)))
    simulate(only: [], () => {
      won = race(alder.staff, taking, di, dismissing)
      expect won[0] != won[1] and birch.staff.send(Server.requests.open()).is_empty() == won[1]
      expect proposed() == ["Alder Birch 30 {if won[0] { "taken_up" } else { "dismissed" }}"]
    })
  })
}

test "someone whose Accept arrives after a withdrawal is told so" with test_tabs {
  play(() => {
    (alder, birch) = (network_lab("Alder", 40, 0), network_lab("Birch", 0, 30))
    terms = asked(alder, birch, 30)
    tab = birch.staff.open_tab("/requests")
    tab.set_network(:late_request(2s))
    tab.click("Accept Alder's {nitrate}")
    alder.staff.send(Server.requests.withdraw(Seen.of(terms.asked)))
    expect becomes_true(10s, () => tab.is_visible("That request is no longer open."))
    expect promised_by(birch).is_empty()
  })
}
