import calls { Edit, Seen }
import server/access_test { Customer }
import server/scenarios { TestClient, anonymous }
import server/two_worlds
import ./account
import ./catalog
import ./colleagues
import ./drills
import ./labs
import ./listings { ListedTest }
import ./main { play }
import ./people
import ./promises
import ./proposals
import ./requests { Asked, Terms }
import ./rows { Figures, Note, TestName }
import ./testing/account_helpers { id_of, invited, joined, signed_in }
import ./testing/lab_helpers {
  TestLab, admitted_lab, applicant_at, coliform, colleague_at, details_of, list_test, network_lab,
  nitrate, seen_at, waiting_lab,
}
import ./testing/promise_helpers { accepting_part, agree, asked, newest_terms, seen_promise }
import ./testing/trial_helpers { send_plan, sending, taking_up, to_ask }
import ./trial_plans

// This fails if a user can see or change what's another's, or use what's only for staff. It finds
// each export by itself, and whatever the app is meant to share is listed here.
test "each route keeps users apart" with scenarios {
  set_time_limit(5m)
  access_test.run(play_with_labs, set_up_users, [
    :shared("/_calls/account/join"),
    :shared("/_calls/reset/*"),
    :shared("/_calls/catalog/names"),
    :shared("/_calls/labs/cards"),
    :shared("/_calls/labs/directory"),
    :shared("/_calls/labs/profile"),
    :shared("/_calls/labs/unstaffed"),
    :shared("/_calls/listings/at_lab"),
    :shared("/_calls/planning/plan"),
    :shared("/_calls/region/shared_capacity"),
    :shared_input("/_calls/colleagues/ask_to_join", "lab_id"),
    :shared_input("/_calls/requests/ask", "backup_id"),
  ])
}

// The test above lets a `:shared` route send anything. These play a scene twice, changing only a
// secret, and fail if any route then sends an outsider something different.
test "only coordinators can tell what a member's email address is" with scenarios {
  set_time_limit(5m)
  two_worlds.run(play, worlds => {
    (admin, (bo, _), alder) = (signed_in("admin"), invited("bo"), admitted_lab("Alder"))
    outsiders = [bo, anonymous()]
    _ = worlds.secretly_either(
      owner: admin,
      outsiders: outsiders,
      () => admin.post_call(Server.people.invite("Ann", "ann@example.com", :member)),
      () => admin.post_call(Server.people.invite("Ann", "amy@example.com", :member)),
    )

    try_hard_writes(outsiders, alder)
  })
}

test "only two labs can tell what one wrote to the other" with scenarios {
  set_time_limit(5m)
  two_worlds.run(play, worlds => {
    (alder, birch) = (network_lab("Alder", 40, 0), network_lab("Birch", 0, 30))
    cedar = network_lab("Cedar", 9, 9)
    outsiders = [cedar.staff, signed_in("admin"), anonymous()]
    _ = worlds.secretly_either(
      owner: alder.staff,
      outsiders: outsiders,
      () => alder.staff.post_call(Server.requests.ask(birch.id, nitrate, 30, "Our roof leaks")),
      () => alder.staff.post_call(Server.requests.ask(birch.id, nitrate, 20, "Our audit failed")),
    )

    _ = outsiders[1].send(sending([alder]))
    guess = Seen.of(Asked { ..newest_terms(birch).asked, samples: 30 })
    for outsider in outsiders { _ = outsider.post_call(Server.requests.decline(guess)) }
    try_hard_writes(outsiders, birch)
  })
}

test "only its two labs can tell whether a promise was all that was asked, or read its note"
    with scenarios {
  set_time_limit(5m)
  two_worlds.run(play, worlds => {
    (alder, birch) = (network_lab("Alder", 40, 0), network_lab("Birch", 0, 30))
    outsiders = [network_lab("Cedar", 9, 9).staff, signed_in("admin")]
    _ = worlds.secretly_either(
      owner: birch.staff,
      outsiders: outsiders,
      () => birch.staff.post_call(accepting_part(asked(alder, birch, 25), 15, "One analyst")),
      () => birch.staff.post_call(accepting_part(asked(alder, birch, 15), 15, "Glad to")),
    )

    _ = outsiders[1].send(sending([alder]))
    try_hard_writes(outsiders, birch)
  })
}

test "no other lab can tell that a proposal was sent, even its backup" with scenarios {
  set_time_limit(5m)
  two_worlds.run(play, worlds => {
    (alder, birch) = (network_lab("Alder", 40, 0), network_lab("Birch", 0, 30))
    outsiders = [birch.staff, network_lab("Cedar", 9, 0).staff, joined("di"), anonymous()]
    (admin, call) = (signed_in("admin"), sending([alder], "Spring flood"))
    _ = worlds.secretly(owner: admin, outsiders: outsiders, () => admin.post_call(call))
    try_hard_writes(outsiders, alder)
  })
}

test "a coordinator can't tell the size or the note of a request that takes one up" with scenarios {
  set_time_limit(5m)
  two_worlds.run(play, worlds => {
    (alder, birch) = (network_lab("Alder", 40, 0), network_lab("Birch", 0, 30))
    admin = signed_in("admin")
    _ = admin.send(sending([alder]))
    seen = to_ask(birch)
    _ = worlds.secretly_either(
      owner: alder.staff,
      outsiders: [admin],
      () => alder.staff.post_call(Server.proposals.take_up(seen, 30, "Our roof leaks")),
      () => alder.staff.post_call(Server.proposals.take_up(seen, 20, "Our audit failed")),
    )

    _ = admin.send(sending([alder]))
    terms = newest_terms(birch)
    guess = Terms { ..terms, asked: Asked { ..terms.asked, samples: 30 } }
    listing = ListedTest { test: nitrate, figures: Figures { daily: 0, spare: 30 } }
    _ = admin.post_call(Server.requests.accept(Seen.of(guess)))
    _ = admin.post_call(accepting_part(guess, 25))
    _ = admin.post_call(Server.listings.remove(Seen.of(listing)))
    try_hard_writes([admin], birch)
  })
}

test "nobody outside the network can tell a lab's figures" with scenarios {
  set_time_limit(5m)
  two_worlds.run(play, worlds => {
    (alder, fir) = (admitted_lab("Alder"), waiting_lab("Fir"))
    list_test(fir, nitrate, 9, 9)
    outsiders = [copy fir.staff, applicant_at(alder, "di")]
    _ = worlds.secretly_either(
      owner: alder.staff,
      outsiders: outsiders,
      () => alder.staff.post_call(Server.listings.add(nitrate, Figures { daily: 40, spare: 30 })),
      () => alder.staff.post_call(Server.listings.add(coliform, Figures { daily: 7, spare: 0 })),
    )

    try_hard_writes(outsiders, alder)
  })
}

test "nor can they tell that nobody at a lab can sign in" with scenarios {
  set_time_limit(5m)

  // The outsiders would try signing in with the disabled person's own password.
  two_worlds.run(play, except: ["POST /_calls/account/sign_in"], worlds => {
    (alder, fir, admin) = (network_lab("Alder", 9, 9), waiting_lab("Fir"), signed_in("admin"))
    list_test(fir, nitrate, 9, 9)
    (outsiders, id) = ([copy fir.staff, applicant_at(alder, "di")], id_of(admin, "alder"))
    _ = worlds.secretly_either(
      owner: admin,
      outsiders: outsiders,
      () => admin.post_call(Server.people.set_disabled(id, true)),
      () => admin.post_call(Server.people.set_disabled(id, false)),
    )

    try_hard_writes(outsiders, alder)
  })
}

// two_worlds can't make up arguments for these, so they're sent in the scene.
fn try_hard_writes(outsiders: [TestClient], lab: TestLab) {
  _ = invited("ed")  // Ed sets a password by a mailed link.
  for outsider in outsiders {
    _ = outsider.post_call(Server.requests.ask(lab.id, nitrate, 5))
    _ = outsider.post_call(
      Server.labs.update(Edit.of(details_of("Cedar"), details_of("Cedar", "Uplands")))
    )
    _ = outsider.post_call(Server.drills.save([lab.id], "Flood"))
    _ = outsider.post_call(Server.trial_plans.send([lab.id], [], Seen.of(Text("some-plan"))))
    _ = outsider.post_call(Server.colleagues.ask_to_join(lab.id))
  }
}

// List what a lower role may use after `except`, so that a route that's added later is refused too.
const only_for_admins = """
  /_calls/people/* except /_calls/people/list /_calls/people/invite /_calls/people/withdraw
  /_calls/people/set_disabled
  """

// What someone who has only asked to join a lab may use. Any other route has to refuse them.
const not_for_newcomers = """
  /_calls/* except /_calls/account/* /_calls/reset/* /_calls/session /_calls/sign_out /_calls/live
  /_calls/labs/cards /_calls/labs/register /_calls/catalog/names /_calls/colleagues/ask_to_join
  /_calls/colleagues/leave /_calls/colleagues/at_lab /_calls/labs/unstaffed
  """

// If a route's call only works once, the others try it just before the set-up first sends it. So
// the labs are admitted and staffed here, and the set-up sends those calls once everyone exists.
fn play_with_labs(scene: fn()) {
  play(() => {
    for name in access_test.names {
      lab = admitted_lab(name)
      _ = (colleague_at(lab, "left-{name}"), colleague_at(lab, "colleague-{name}"))
      _ = admitted_lab("partner-{name}")
    }

    scene()
  })
}

// This is called twice on one server, and each time has two labs back each other up. If the test
// can't make an export work, it prints a line to add here, and a release waits for that.
fn set_up_users(name: Str) -> Customer {
  (lab, partner) = (signed_in_at(name), signed_in_at("partner-{name}"))
  (signed_out, admin) = (joined("old-{name}"), signed_in("admin"))
  expect signed_out.post("/_calls/sign_out", "").status() == 204
  ((clerk, _), leaver) = (invited("clerk-{name}", :coordinator), signed_in("left-{name}"))
  newcomer = applicant_at(lab, "new-{name}")
  _ = applicant_at(lab, "stranger-{name}")
  (stranger, colleague) = (seen_at(lab, "stranger-{name}"), seen_at(lab, "colleague-{name}"))
  leaving = seen_at(lab, "left-{name}")

  // From here on, no call may be sent by the newcomer or the leaver, or name them in its reply. A
  // leaver can't try a call that only works once if a later one names a person, so this lets in
  // someone who's in already, which works any number of times.
  lab.staff.send(Server.colleagues.let_in(colleague))
  lab.staff.send(Server.colleagues.remove(stranger))
  make_proposal(name, lab, partner)
  change_tests(lab, partner)
  make_promises(name, lab, partner)
  admin.send(Server.drills.save([lab.id], "Flood at {name}"))
  _ = admitted_lab("late-{name}")
  Customer {
    people: [copy lab.staff, copy partner.staff],
    staff: [copy admin, copy clerk],  // They may see every user's data.
    staff_only: [
      "/_calls/people/*", "/_calls/labs/admit", "/_calls/labs/remove", "/_calls/trials/*",
      "/_calls/drills/*", "/_calls/catalog/entries", "/_calls/catalog/add",
      "/_calls/catalog/remove", "/_calls/trial_plans/*", "/_calls/proposals/list",
      "/_calls/proposals/delete",
    ],
    refused: [
      (signed_out, "/_calls/account/me"),
      (clerk, only_for_admins),
      (newcomer, not_for_newcomers),
    ],
    leavers: [(leaver, lab.staff.new_call(Server.colleagues.remove(leaving)))],
  }
}

fn signed_in_at(name: Str) -> TestLab {
  staff = signed_in(name)
  id = staff.send(Server.account.me()).lab?.id else panic("they have a lab")
  _ = staff.send(Server.labs.profile(id))  // The test needs this to make up an edit of the lab.
  TestLab { id, staff }
}

// This comes before any other test is listed, or the plan would name the other customer's labs.
// It takes up one proposal, and leaves another waiting.
fn make_proposal(name: Str, lab: TestLab, partner: TestLab) {
  own_test = TestName.of("Traces of {name}") else panic("that's short enough")
  signed_in("admin").send(Server.catalog.add(own_test))
  list_test(lab, own_test, 2, 2)
  list_test(partner, own_test, 2, 2)
  note = Note.of("To {name}") else panic("that's short enough")
  send_plan([lab], note)
  lab.staff.send(taking_up(partner, 1))
  signed_in("admin").send(Server.proposals.delete(to_ask(partner)))
  send_plan([lab], note)
}

fn change_tests(lab: TestLab, partner: TestLab) {
  list_test(lab, nitrate, 4, 4)
  list_test(partner, nitrate, 4, 4)
  list_test(lab, coliform, 2, 2)
  seen = ListedTest { test: coliform, figures: Figures { daily: 2, spare: 2 } }
  lab.staff.send(Server.listings.remove(Seen.of(seen)))
}

// Takes each step once, and leaves a promise and a request each way.
fn make_promises(name: Str, lab: TestLab, partner: TestLab) {
  lab.staff.send(Server.requests.decline(Seen.of(asked(partner, lab, 1).asked), "From {name}"))
  lab.staff.send(Server.requests.withdraw(Seen.of(asked(lab, partner, 1).asked)))
  agree(lab, partner, 3)
  lab.staff.send(Server.promises.reduce(seen_promise(lab, partner, 3), 2))
  lab.staff.send(Server.promises.end(seen_promise(lab, partner, 2)))

  agree(lab, partner, 2)
  lab.staff.send(accepting_part(asked(partner, lab, 3), 1, "From {name}"))
  agree(partner, lab, 2)
  lab.staff.send(Server.requests.ask(partner.id, nitrate, 3, "From {name}"))
  partner.staff.send(Server.requests.ask(lab.id, nitrate, 3, "For {name}"))
}
