// Random steps are taken both on the server and in a plain model. Alder and Birch are in one area,
// and Cedar is in another.
import calls { Edit, Seen }
import server/scenarios { TestClient }
import ./drills
import ./history
import ./listings
import ./main { play }
import ./planning
import ./promises
import ./proposals
import ./region
import ./requests
import ./rows { Figures }
import ./testing/account_helpers { signed_in }
import ./testing/lab_helpers { TestLab, admitting, network_lab, nitrate, remove_lab }
import ./testing/promise_helpers { accept_newest, accepting_part, agree, asking, seen_promise }
import ./testing/trial_helpers { ids, send_plan }
import ./trial_plans
import ./trials

with scenarios

type Who = alder | birch | cedar
type Few = Int where 1 <= it <= 6

type Verb =
  | ask
  | accept
  | accept_part
  | decline
  | withdraw
  | reduce
  | end
  | set_figures
  | remove_and_admit

// `is_by_asker` says which of the two labs tries it. `other` is a second figure, for
// `:set_figures`.
data Move { verb: Verb, asker: Who, backup: Who, is_by_asker: Bool, samples: Few, other: Few }
type Moves = List<Move> where it.size <= 20

// The last two are by asker and then by backup, with 0 for none.
data Model { daily: [Int; 3], spare: [Int; 3], asked: [[Int; 3]; 3], promised: [[Int; 3]; 3] }

// Returns whether NOTES.md allows the move.
fn Model.play(edit self, move: Move) -> Bool {
  (a, b, samples) = (Int(move.asker), Int(move.backup), Int(move.samples))
  (asked, promised) = (copy @asked[a][b], copy @promised[a][b])
  is_allowed = match move.verb {
    :ask => a != b and asked == 0 and promised < samples <= min(@daily[a], @spare[b])
    :accept => not move.is_by_asker and 0 < asked <= @spare[b]
    :accept_part => not move.is_by_asker and promised < samples <= min(asked, @spare[b])
    :decline => not move.is_by_asker and asked > 0
    :withdraw => move.is_by_asker and asked > 0
    :reduce => samples < promised
    :end => promised > 0
    :set_figures => @promised.all(row => row[b] <= samples)
    :remove_and_admit => true
  }

  if not is_allowed { return false }
  match move.verb {
    :ask => @asked[a][b] = samples
    :accept => {
      @promised[a][b] = asked
      @asked[a][b] = 0
    }
    :accept_part => {
      @promised[a][b] = samples
      @asked[a][b] = 0
    }
    :decline | :withdraw => @asked[a][b] = 0
    :reduce => @promised[a][b] = samples
    :end => @promised[a][b] = 0
    :set_figures => {
      @spare[b] = samples
      @daily[b] = move.other
    }
    :remove_and_admit => for other in 0..3 {
      for (from, to) in [(b, other), (other, b)] {
        @asked[from][to] = 0
        @promised[from][to] = 0
      }
    }
  }

  true
}

// Returns whether the server allows the move, when it's sent from a screen that's up to date.
fn send_move(labs: [TestLab], admin: TestClient, model: Model, move: Move) -> Bool {
  (a, b) = (Int(move.asker), Int(move.backup))
  (asker, backup) = (labs[a], labs[b])
  sender = if move.is_by_asker { asker.staff } else { backup.staff }
  promise = seen_promise(asker, backup, model.promised[a][b])
  open = sender.send(Server.requests.open()).map(it => copy it.terms)
  terms = open.first_where(it => it.asked.pairing == promise.value.pairing)
  expect (terms?.asked.samples else 0) == model.asked[a][b]

  reply = match move.verb {
    :ask => asker.staff.post_call(asking(backup, move.samples))
    :accept => sender.post_call(Server.requests.accept(Seen.of(terms else return false)))
    :accept_part => sender.post_call(accepting_part(terms else return false, move.samples))
    :decline => sender.post_call(Server.requests.decline(Seen.of(terms?.asked else return false)))
    :withdraw => sender.post_call(Server.requests.withdraw(Seen.of(terms?.asked else return false)))
    :reduce => sender.post_call(Server.promises.reduce(promise, move.samples))
    :end => sender.post_call(Server.promises.end(promise))
    :set_figures => {
      was = Figures { daily: model.daily[b], spare: model.spare[b] }
      change = Edit.of(was, Figures { daily: move.other, spare: move.samples })
      backup.staff.post_call(Server.listings.update(nitrate, change))
    }
    :remove_and_admit => {
      remove_lab(backup)
      admin.post_call(admitting(backup))
    }
  }

  expect reply.status() < 500  // A 500 would be a rule catching what a mutation let through.
  reply.status() == 200
}

// These are the figures that are worked out past the end of the proofs.
fn expect_same_figures(labs: [TestLab], admin: TestClient, model: Model) {
  Model { daily, spare, promised, .. } = model
  for i, lab in labs {
    summary = lab.staff.send(Server.planning.overview())[0]
    expect summary.promised == promised.sum(row => row[i])
    expect summary.cover.unbacked == max(0, daily[i] - promised[i].sum())
  }

  shared = admin.send(Server.region.shared_capacity()).map(it => copy it.lab.id)
  for i, lab in labs {
    expect shared.has(lab.id) == (promised.count(row => row[i] > 0) >= 2)
  }

  on_cedar = min(promised[0][2], daily[0]) + min(promised[1][2], daily[1])
  lowlands = ("Lower Wend", daily[0] + daily[1] - min(spare[2], on_cedar))
  uplands = ("Uplands", max(0, daily[2] - promised[2].sum()))
  areas = admin.send(Server.drills.risks()).areas.map(area => "{area.name} {area.uncovered}")
  expect areas.sorted() == ["{lowlands.0} {lowlands.1}", "{uplands.0} {uplands.1}"]
}

// Sends the plan for Alder and Birch, and has every line of it asked for and accepted.
fn expect_plan_comes_true(labs: [TestLab], admin: TestClient, model: Model) {
  (closed, cedar) = (labs[..2], labs[2])
  [plan] = admin.send(Server.trial_plans.show(ids(closed), [])).tests else return
  if not plan.lines.is_empty() { send_plan(closed) }
  expect_same_figures(labs, admin, model)

  for request in cedar.staff.send(Server.requests.open()).filter(it => it.is_ours_to_answer) {
    cedar.staff.send(Server.requests.decline(Seen.of(request.terms.asked)))
  }

  for asker in closed {
    for waiting in asker.staff.send(Server.proposals.waiting()) {
      seen = waiting.listed.proposed
      asker.staff.send(Server.proposals.take_up(Seen.of(seen), seen.total))
      accept_newest(cedar)
    }
  }

  needs = admin.send(Server.trials.run(ids(closed))).tests[0].needs
  expect needs.sum(need => need.uncovered) == plan.uncovered
}

// The newest entry in both labs' histories has to say how many were asked for and promised.
fn expect_both_numbers(labs: [TestLab], move: Move, asked: Int, promised: Int) {
  said = if promised < asked {
    "in part, and promised {promised} of the {asked} samples"
  } else {
    " {asked} sample"
  }

  for who in [move.asker, move.backup] {
    summary = labs[Int(who)].staff.send(Server.history.list(none)).entries[0].summary
    expect summary.contains(said) and summary.contains("in part") == (promised < asked)
  }
}

test "the server allows what a plain model does, and shows the same figures" (moves: Moves) {
  set_time_limit(5m)
  play(() => {
    admin = signed_in("admin")
    labs = [
      network_lab("Alder", 6, 5),
      network_lab("Birch", 5, 4),
      network_lab("Cedar", 4, 6, area: "Uplands"),
    ]

    // Most pairs start with a promise and a request, or few moves would find one to act on.
    var model = Model {
      daily: [6, 5, 4],
      spare: [5, 4, 6],
      asked: [[0, 3, 6], [2, 0, 5], [4, 0, 0]],
      promised: [[0, 2, 4], [0, 0, 3], [3, 2, 0]],
    }

    for a, asker in labs {
      for b, backup in labs {
        if model.promised[a][b] > 0 { agree(asker, backup, model.promised[a][b]) }
        if model.asked[a][b] > 0 { asker.staff.send(asking(backup, model.asked[a][b])) }
      }
    }

    for move in moves {
      (a, b) = (Int(move.asker), Int(move.backup))
      was_asked = copy model.asked[a][b]
      is_allowed = send_move(labs, admin, model, move)
      expect is_allowed == model.play(move)
      if is_allowed and move.verb is :accept | :accept_part {
        expect_both_numbers(labs, move, was_asked, model.promised[a][b])
      }

      expect_same_figures(labs, admin, model)
    }

    expect_plan_comes_true(labs, admin, model)
  })
}
