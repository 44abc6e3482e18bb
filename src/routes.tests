// What happens between people: two acting at once, a reply that's lost, a crash and a restart.
// Last, random steps are taken both on the server and in a plain model.
import calls { Edit, ExportCall, Seen }
import tasks
import test_tabs { becomes_true, css }
import server/scenarios { TestClient, checkpoint, kill, start, wait }
import ./listings { ListedTest }
import ./main { play }
import ./rows { Figures }
import ./testing/account_helpers { id_of, invited, mail_to, signed_in }
import ./testing/lab_helpers {
  TestLab, admitting, colleague_at, network_lab, nitrate, remove_lab, removing,
}
import ./testing/promise_helpers {
  accept_newest, accepting_part, agree, asked, asking, promised_by, standing,
}
import ./testing/trial_helpers { ids, proposed, send_plan, sending, taking_up, to_ask }

with scenarios

// Sends the calls together, and returns which of them succeeded.
fn race<A: Owned, B: Owned>(
  one: TestClient,
  first: ExportCall<A>,
  other: TestClient,
  second: ExportCall<B>,
) -> List<Bool> {
  tasks
    .map_index(2, i => if i == 0 { one.post_call(first) } else { other.post_call(second) })
    .map(reply => reply.status() == 200)
}

test "if one colleague accepts while another lowers the capacity, just one of them succeeds" {
  play(() => {
    (alder, birch) = (network_lab("Alder", 40, 0), network_lab("Birch", 0, 30))
    (di, terms) = (colleague_at(birch, "di"), asked(alder, birch, 30))
    lowering = Edit.of(Figures { daily: 0, spare: 30 }, Figures { daily: 0, spare: 10 })
    simulate(only: [], () => {
      won = race(
        birch.staff,
        Server.requests.accept(Seen.of(terms)),
        di,
        Server.listings.update(nitrate, lowering),
      )
      ours = birch.staff.send(Server.planning.plan(nitrate)).ours
      expect won[0] != won[1]
      expect (ours.promised(), Int(ours.spare)) == if won[0] { (30, 30) } else { (0, 10) }
    })
  })
}

test "a request is either accepted or withdrawn, and never both" {
  play(() => {
    (alder, birch) = (network_lab("Alder", 40, 0), network_lab("Birch", 0, 30))
    terms = asked(alder, birch, 30)
    simulate(only: [], () => {
      won = race(
        birch.staff,
        Server.requests.accept(Seen.of(terms)),
        alder.staff,
        Server.requests.withdraw(Seen.of(terms.asked)),
      )
      expect won[0] != won[1] and promised_by(birch).is_empty() == won[1]
    })
  })
}

test "if two colleagues accept different parts at once, the promise and the history have just one" {
  play(() => {
    (alder, birch) = (network_lab("Alder", 40, 0), network_lab("Birch", 0, 30))
    (di, terms) = (colleague_at(birch, "di"), asked(alder, birch, 30))
    simulate(only: [], () => {
      won = race(birch.staff, accepting_part(terms, 10), di, accepting_part(terms, 20))
      samples = if won[0] { 10 } else { 20 }
      expect won[0] != won[1] and promised_by(birch) == ["Alder {samples}"]
      entries = alder.staff.send(Server.history.list(none)).entries
      expect entries.size == 2 and entries[0].summary.contains("promised {samples} of the 30")
    })
  })
}

test "two colleagues can't overbook their lab without one of them seeing that" {
  play(() => {
    birch = network_lab("Birch", 0, 30)
    di = colleague_at(birch, "di")
    (first, second) =
      (asked(network_lab("Alder", 30, 0), birch, 30), asked(network_lab("Cedar", 30, 0), birch, 30))
    simulate(only: [], () => {
      won = race(
        birch.staff,
        Server.requests.accept(Seen.of(first)),
        di,
        Server.requests.accept(Seen.of(second)),
      )
      expect won[0] != won[1] and promised_by(birch).size == 1
    })
  })
}

test "a lab that's removed while its request is being accepted is left with no promise" {
  play(() => {
    (alder, birch) = (network_lab("Alder", 40, 0), network_lab("Birch", 0, 30))
    (admin, terms, removal) = (signed_in("admin"), asked(alder, birch, 30), removing(alder))
    simulate(only: [], () => {
      won = race(birch.staff, Server.requests.accept(Seen.of(terms)), admin, removal)
      expect won[1] and promised_by(birch).is_empty()
    })
  })
}

test "a request that's sent as a lab's last person is disabled either stands or is refused" {
  play(() => {
    (alder, birch) = (network_lab("Alder", 40, 0), network_lab("Birch", 0, 30))
    admin = signed_in("admin")
    disabling = Server.people.set_disabled(id_of(admin, "birch"), true)
    simulate(only: [], () => {
      won = race(alder.staff, asking(birch, 30), admin, disabling)
      expect won[1] and alder.staff.send(Server.labs.unstaffed()) == [copy birch.id]
      expect alder.staff.send(Server.requests.open()).is_empty() != won[0]
    })
  })
}

test "two coordinators who send the same plan at once cause one proposal, and one mail" {
  play(() => {
    (alder, _) = (network_lab("Alder", 40, 0), network_lab("Birch", 0, 30))
    (admin, (coco, _), call) = (signed_in("admin"), invited("coco", :coordinator), sending([alder]))
    wait(1m)
    since = checkpoint()
    simulate(only: [], () => {
      expect race(admin, call, coco, call) == [true, true]
      expect proposed() == ["Alder Birch 30 waiting"] and mail_to("alder", since).size == 1
    })
  })
}

test "a plan that's sent as its backup stops listing the test leaves no proposal" {
  play(() => {
    (alder, birch) = (network_lab("Alder", 40, 0), network_lab("Birch", 0, 30))
    (admin, call) = (signed_in("admin"), sending([alder]))
    listing = Seen.of(ListedTest { test: nitrate, figures: Figures { daily: 0, spare: 30 } })
    simulate(only: [], () => {
      expect race(admin, call, birch.staff, Server.listings.remove(listing))[1]
      expect proposed().is_empty()
    })
  })
}

test "a proposal is either taken up or dismissed, and never both" {
  play(() => {
    (alder, birch) = (network_lab("Alder", 40, 0), network_lab("Birch", 0, 30))
    di = colleague_at(alder, "di")
    send_plan([alder])
    (taking, dismissing) = (taking_up(birch, 30), Server.proposals.dismiss(to_ask(birch)))
    simulate(only: [], () => {
      won = race(alder.staff, taking, di, dismissing)
      expect won[0] != won[1] and birch.staff.send(Server.requests.open()).is_empty() == won[1]
      expect proposed() == ["Alder Birch 30 {if won[0] { "taken_up" } else { "dismissed" }}"]
    })
  })
}

test "a proposal is taken up together with its request, even if the server crashes" {
  play(() => {
    (alder, birch) = (network_lab("Alder", 40, 0), network_lab("Birch", 0, 30))
    send_plan([alder])
    taking = taking_up(birch, 30)
    _ = simulate(() => alder.staff.post_call(taking))
    is_asked = not birch.staff.send(Server.requests.open()).is_empty()
    expect proposed() == ["Alder Birch 30 {if is_asked { "taken_up" } else { "waiting" }}"]
  })
}

test "someone whose Accept arrives after a withdrawal is told so" with test_tabs {
  play(() => {
    (alder, birch) = (network_lab("Alder", 40, 0), network_lab("Birch", 0, 30))
    terms = asked(alder, birch, 30)
    tab = birch.staff.open_tab("/requests")
    tab.set_network(:late_request(2s))
    tab.click("Accept Alder's {nitrate}")
    alder.staff.send(Server.requests.withdraw(Seen.of(terms.asked)))
    expect becomes_true(10s, () => tab.is_visible("That request is no longer open."))
    expect promised_by(birch).is_empty()
  })
}

test "a request is accepted once, whatever the network does" with test_tabs {
  play(() => {
    (alder, birch) = (network_lab("Alder", 40, 0), network_lab("Birch", 0, 30))
    _ = asked(alder, birch, 30)
    tab = birch.staff.open_tab("/requests")
    tab.set_network(each(:lost_request(1), :lost_reply(1), :repeat(5s)))
    tab.click("Accept Alder's {nitrate}")
    wait(45s)
    expect promised_by(birch) == ["Alder 30"] and tab.count(css(".history li")) == 2
    expect not tab.is_visible("That request is no longer open.")
  })
}

test "a promise is saved whole and once, even if the server crashes or its disk fails" {
  play(() => {
    (alder, birch) = (network_lab("Alder", 40, 0), network_lab("Birch", 0, 30))
    (terms, is_whole) = (asked(alder, birch, 30), each(true, false))
    accepting = if is_whole {
      Server.requests.accept(Seen.of(terms))
    } else {
      accepting_part(terms, 15)
    }

    same_call = birch.staff.with_header("idempotency-key", "first-promise")
    _ = simulate(() => same_call.post_call(accepting))
    same_call.send(accepting)
    expect promised_by(birch) == [if is_whole { "Alder 30" } else { "Alder 15" }]
    expect alder.staff.send(Server.history.list(none)).entries.size == 2
  })
}

test "promises outlast a restart and a year, and a trial still counts them" {
  play(() => {
    (alder, birch) = (network_lab("Alder", 40, 0), network_lab("Birch", 0, 30))
    agree(alder, birch, 30)
    kill()
    wait(24h * 366)
    start([])
    trial = signed_in("admin").send(Server.trials.run([alder.id]))
    expect trial.tests[0].needs.map(need => (need.covered, need.uncovered)) == [(30, 10)]
  })
}

// ## Against a plain model
// Alder and Birch are in one area, and Cedar is in another.

type Who = alder | birch | cedar
type Few = Int where 1 <= it <= 6

type Verb =
  | ask
  | accept
  | accept_part
  | decline
  | withdraw
  | reduce
  | end
  | set_figures
  | remove_and_admit

// `is_by_asker` says which of the two labs tries it. `other` is a second figure, for
// `:set_figures`.
data Move { verb: Verb, asker: Who, backup: Who, is_by_asker: Bool, samples: Few, other: Few }
type Moves = List<Move> where it.size <= 20

// The last two are by asker and then by backup, with 0 for none.
data Model { daily: [Int; 3], spare: [Int; 3], asked: [[Int; 3]; 3], promised: [[Int; 3]; 3] }

// Returns whether NOTES.md allows the move.
fn Model.play(edit self, move: Move) -> Bool {
  (a, b, samples) = (Int(move.asker), Int(move.backup), Int(move.samples))
  (asked, promised) = (copy @asked[a][b], copy @promised[a][b])
  is_allowed = match move.verb {
    :ask => a != b and asked == 0 and promised < samples <= min(@daily[a], @spare[b])
    :accept => not move.is_by_asker and 0 < asked <= @spare[b]
    :accept_part => not move.is_by_asker and promised < samples <= min(asked, @spare[b])
    :decline => not move.is_by_asker and asked > 0
    :withdraw => move.is_by_asker and asked > 0
    :reduce => samples < promised
    :end => promised > 0
    :set_figures => @promised.all(row => row[b] <= samples)
    :remove_and_admit => true
  }

  if not is_allowed { return false }
  match move.verb {
    :ask => @asked[a][b] = samples
    :accept => {
      @promised[a][b] = asked
      @asked[a][b] = 0
    }
    :accept_part => {
      @promised[a][b] = samples
      @asked[a][b] = 0
    }
    :decline | :withdraw => @asked[a][b] = 0
    :reduce => @promised[a][b] = samples
    :end => @promised[a][b] = 0
    :set_figures => {
      @spare[b] = samples
      @daily[b] = move.other
    }
    :remove_and_admit => for other in 0..3 {
      for (from, to) in [(b, other), (other, b)] {
        @asked[from][to] = 0
        @promised[from][to] = 0
      }
    }
  }

  true
}

// Returns whether the server allows the move, when it's sent from a screen that's up to date.
fn send_move(labs: [TestLab], admin: TestClient, model: Model, move: Move) -> Bool {
  (a, b) = (Int(move.asker), Int(move.backup))
  (asker, backup) = (labs[a], labs[b])
  sender = if move.is_by_asker { asker.staff } else { backup.staff }
  promise = standing(asker, backup, model.promised[a][b])
  open = sender.send(Server.requests.open()).map(it => copy it.terms)
  terms = open.first_where(it => it.asked.pairing == promise.value.pairing)
  expect (terms?.asked.samples else 0) == model.asked[a][b]

  reply = match move.verb {
    :ask => asker.staff.post_call(asking(backup, move.samples))
    :accept => sender.post_call(Server.requests.accept(Seen.of(terms else return false)))
    :accept_part => sender.post_call(accepting_part(terms else return false, move.samples))
    :decline => sender.post_call(Server.requests.decline(Seen.of(terms?.asked else return false)))
    :withdraw => sender.post_call(Server.requests.withdraw(Seen.of(terms?.asked else return false)))
    :reduce => sender.post_call(Server.promises.reduce(promise, move.samples))
    :end => sender.post_call(Server.promises.end(promise))
    :set_figures => {
      was = Figures { daily: model.daily[b], spare: model.spare[b] }
      change = Edit.of(was, Figures { daily: move.other, spare: move.samples })
      backup.staff.post_call(Server.listings.update(nitrate, change))
    }
    :remove_and_admit => {
      remove_lab(backup)
      admin.post_call(admitting(backup))
    }
  }

  expect reply.status() < 500  // A 500 would be a rule catching what a mutation let through.
  reply.status() == 200
}

// These are the figures that are worked out past the end of the proofs.
fn expect_same_figures(labs: [TestLab], admin: TestClient, model: Model) {
  Model { daily, spare, promised, .. } = model
  for i, lab in labs {
    summary = lab.staff.send(Server.planning.overview())[0]
    expect summary.promised == promised.sum(row => row[i])
    expect summary.cover.unbacked == max(0, daily[i] - promised[i].sum())
  }

  shared = admin.send(Server.region.shared_capacity()).map(it => copy it.lab.id)
  for i, lab in labs {
    expect shared.has(lab.id) == (promised.count(row => row[i] > 0) >= 2)
  }

  on_cedar = min(promised[0][2], daily[0]) + min(promised[1][2], daily[1])
  lowlands = ("Lower Wend", daily[0] + daily[1] - min(spare[2], on_cedar))
  uplands = ("Uplands", max(0, daily[2] - promised[2].sum()))
  areas = admin.send(Server.drills.risks()).areas.map(area => "{area.name} {area.uncovered}")
  expect areas.sorted() == ["{lowlands.0} {lowlands.1}", "{uplands.0} {uplands.1}"]
}

// Sends the plan for Alder and Birch, and has every line of it asked for and accepted.
fn expect_plan_comes_true(labs: [TestLab], admin: TestClient, model: Model) {
  (closed, cedar) = (labs[..2], labs[2])
  [plan] = admin.send(Server.trial_plans.show(ids(closed), [])).tests else return
  if not plan.lines.is_empty() { send_plan(closed) }
  expect_same_figures(labs, admin, model)

  for request in cedar.staff.send(Server.requests.open()).filter(it => it.is_ours_to_answer) {
    cedar.staff.send(Server.requests.decline(Seen.of(request.terms.asked)))
  }

  for asker in closed {
    for waiting in asker.staff.send(Server.proposals.waiting()) {
      seen = waiting.listed.proposed
      asker.staff.send(Server.proposals.take_up(Seen.of(seen), seen.total))
      accept_newest(cedar)
    }
  }

  needs = admin.send(Server.trials.run(ids(closed))).tests[0].needs
  expect needs.sum(need => need.uncovered) == plan.uncovered
}

// The newest entry in both labs' histories has to say how many were asked for and promised.
fn expect_both_numbers(labs: [TestLab], move: Move, asked: Int, promised: Int) {
  said = if promised < asked {
    "in part, and promised {promised} of the {asked} samples"
  } else {
    " {asked} sample"
  }

  for who in [move.asker, move.backup] {
    summary = labs[Int(who)].staff.send(Server.history.list(none)).entries[0].summary
    expect summary.contains(said) and summary.contains("in part") == (promised < asked)
  }
}

test "the server allows what a plain model does, and shows the same figures" (moves: Moves) {
  set_time_limit(5m)
  play(() => {
    admin = signed_in("admin")
    labs = [
      network_lab("Alder", 6, 5),
      network_lab("Birch", 5, 4),
      network_lab("Cedar", 4, 6, area: "Uplands"),
    ]

    // Most pairs start with a promise and a request, or few moves would find one to act on.
    var model = Model {
      daily: [6, 5, 4],
      spare: [5, 4, 6],
      asked: [[0, 3, 6], [2, 0, 5], [4, 0, 0]],
      promised: [[0, 2, 4], [0, 0, 3], [3, 2, 0]],
    }

    for a, asker in labs {
      for b, backup in labs {
        if model.promised[a][b] > 0 { agree(asker, backup, model.promised[a][b]) }
        if model.asked[a][b] > 0 { asker.staff.send(asking(backup, model.asked[a][b])) }
      }
    }

    for move in moves {
      (a, b) = (Int(move.asker), Int(move.backup))
      was_asked = copy model.asked[a][b]
      is_allowed = send_move(labs, admin, model, move)
      expect is_allowed == model.play(move)
      if is_allowed and move.verb is :accept | :accept_part {
        expect_both_numbers(labs, move, was_asked, model.promised[a][b])
      }

      expect_same_figures(labs, admin, model)
    }

    expect_plan_comes_true(labs, admin, model)
  })
}
