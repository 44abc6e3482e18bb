import calls { Edit, Seen }
import server/scenarios { TestClient, checkpoint, set_peer, wait }
import ./colleagues
import ./labs
import ./main { play }
import ./people
import ./promises
import ./testing/account_helpers { disable, id_of, mail_to, signed_in }
import ./testing/lab_helpers {
  TestLab, admit_lab, admitted_lab, applicant_at, colleague_at, details_of, listed, network_lab,
  nitrate, remove_lab, seen_at, waiting_lab,
}
import ./testing/promise_helpers { agree, seen_promise }

with scenarios

test "a request is mailed to the other lab's staff, and the answer to the asker's" {
  play(() => {
    (alder, birch) = (network_lab("Alder", 40, 0), network_lab("Birch", 0, 30))
    _ = colleague_at(birch, "di")
    _ = applicant_at(birch, "mal")
    wait(1m)

    since = checkpoint()
    agree(alder, birch, 30)
    birch.staff.send(Server.promises.end(seen_promise(alder, birch, 30), "Our analyzer broke."))
    for name in ["birch", "di"] {
      expect mail_to(name, since) == ["Alder asks you to stand by for {nitrate}."]
    }

    expect mail_to("mal", since).is_empty()
    expect mail_to("alder", since).sorted() == [
      "Birch has accepted your request for {nitrate}.",
      "Birch has ended a promise for {nitrate}.",
    ]
  })
}

test "a lab is told that it's been admitted, and both sides that a removal has ended a promise" {
  play(() => {
    (alder, birch) = (network_lab("Alder", 40, 0), network_lab("Birch", 0, 30))
    agree(alder, birch, 30)
    fir = waiting_lab("Fir")
    wait(1m)

    since = checkpoint()
    admit_lab(fir)
    remove_lab(birch)
    expect mail_to("fir", since) == ["Your lab has been admitted to the network."]
    ended = "A coordinator has ended a promise for {nitrate}."
    expect mail_to("alder", since) == [ended]
    expect mail_to("birch", since).sorted() == [ended, removed]
  })
}

const turned_down = "Your lab has been turned down by a coordinator."
const removed = "Your lab has been removed from the network."

test "a lab's staff are each told once that it's been turned down, or removed" {
  play(() => {
    (alder, fir) = (admitted_lab("Alder"), waiting_lab("Fir"))
    _ = colleague_at(alder, "di")
    _ = applicant_at(alder, "mal")
    wait(1m)

    since = checkpoint()
    for lab in [fir, alder] { remove_lab(lab) }
    expect mail_to("fir", since) == [turned_down]
    for name in ["alder", "di"] { expect mail_to(name, since) == [removed] }
    expect mail_to("mal", since).is_empty()
  })
}

type Decision = admit | remove
type Decisions = List<Decision> where it.size <= 5

test "whatever a coordinator decides about a lab, its staff get that news once" (
  decisions: Decisions,
) {
  set_time_limit(5m)
  play(() => {
    fir = waiting_lab("Fir")
    for decision in decisions {
      (status, since) = (listed(fir).status, checkpoint())
      if decision is :admit { admit_lab(fir) } else { remove_lab(fir) }
      news: List<Text> = match (decision, status) {
        (:admit, _) => ["Your lab has been admitted to the network."]
        (:remove, :waiting) => [turned_down]
        (:remove, :admitted) => [removed]
        (:remove, :removed) => []
      }

      expect mail_to("fir", since) == news
    }
  })
}

test "a lab whose name has a line break in it still reaches its partner" {
  play(() => {
    (alder, birch) = (network_lab("Alder", 40, 0), network_lab("Birch", 0, 30))
    renamed = Edit.of(details_of("Alder"), details_of("Alder\r\nBcc: mal@example.com"))
    _ = alder.staff.send(Server.labs.update(renamed))
    wait(1m)

    since = checkpoint()
    agree(alder, birch, 30)
    expect mail_to("birch", since)
      == ["Alder Bcc: mal@example.com asks you to stand by for {nitrate}."]
  })
}

test "a lab is told whom a coordinator has let in" {
  play(() => {
    alder = network_lab("Alder", 40, 0)
    _ = applicant_at(alder, "di")
    wait(1m)

    since = checkpoint()
    signed_in("admin").send(Server.colleagues.let_in(seen_at(alder, "di")))
    expect mail_to(each("alder", "di"), since) == ["di@example.com has been let into your lab."]
  })
}

test "someone who's removed from a lab is told, since they won't hear who is let in next" {
  play(() => {
    (alder, admin) = (network_lab("Alder", 40, 0), signed_in("admin"))
    _ = applicant_at(alder, "mal")
    (founder, intruder) = (seen_at(alder, "alder"), seen_at(alder, "mal"))
    wait(1m)

    since = checkpoint()
    admin.send(Server.colleagues.remove(founder))
    admin.send(Server.colleagues.let_in(intruder))
    expect mail_to("alder", since) == ["You've been removed from your lab's staff."]
  })
}

test "so is someone whose account is disabled, and they get none of the lab's mail meanwhile" {
  play(() => {
    (alder, admin) = (network_lab("Alder", 40, 0), signed_in("admin"))
    _ = applicant_at(alder, "mal")
    intruder = seen_at(alder, "mal")
    wait(1m)

    since = checkpoint()
    for _ in 0..2 { disable("alder") }

    admin.send(Server.colleagues.let_in(intruder))
    expect mail_to("alder", since) == ["Your account has been disabled."]
  })
}

// What a coordinator can do to one of a lab's two people, or else wait for the mail to go out.
type Trick = remove | disable | enable | pause
data Ploy { trick: Trick, is_on_founder: Bool }
type Ploys = List<Ploy> where it.size <= 3

fn carry_out(admin: TestClient, lab: TestLab, ploys: [Ploy]) {
  for ploy in ploys {
    id = id_of(admin, if ploy.is_on_founder { "alder" } else { "di" })
    staff = admin.send(Server.colleagues.at_lab(lab.id)) else panic("a coordinator sees them")
    match ploy.trick {
      :remove => if staff.first_where(it => it.colleague.id == id) is some(found) {
        admin.send(Server.colleagues.remove(Seen.of(found.colleague)))
      }
      :disable | :enable => admin.send(Server.people.set_disabled(id, ploy.trick is :disable))
      :pause => wait(1m)
    }
  }
}

test "whatever a coordinator does around letting someone in, each of the staff gets mail" (
  before: Ploys,
  after: Ploys,
  is_mail_late: Bool,
) {
  set_time_limit(5m)
  play(() => {
    (alder, admin) = (admitted_lab("Alder"), signed_in("admin"))
    _ = colleague_at(alder, "di")
    _ = applicant_at(alder, "mal")
    intruder = seen_at(alder, "mal")
    wait(1m)

    since = checkpoint()
    if is_mail_late { set_peer("smtp", :down, optional: true) }
    carry_out(admin, alder, before)
    admin.send(Server.colleagues.let_in(intruder))
    carry_out(admin, alder, after)
    set_peer("smtp", :ok)
    wait(30m)
    for name in ["alder", "di"] { expect not mail_to(name, since).is_empty() }
  })
}
