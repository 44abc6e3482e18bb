import test_tabs { becomes_true, css }
import server/scenarios { TestClient }
import ./account { joined, signed_in }
import ./labs { TestLab, admitted_lab, waiting_lab }
import ./main { play }
import ./people { id_of }

with scenarios

// Has someone join, and lets them into the lab.
pub fn colleague_at(lab: TestLab, name: Str) -> TestClient {
  newcomer = joined(name)
  newcomer.send(Server.colleagues.ask_to_join(lab.id))
  lab.staff.send(Server.colleagues.let_in(seen_at(lab, name)))
  newcomer
}

pub fn seen_at(lab: TestLab, name: Str) -> Seen<Colleague> {
  staff = lab.staff.send(Server.colleagues.at_lab(lab.id)) else panic("they work there")
  Seen.of((staff.first_where(it => it.colleague.name == name) else panic("not listed")).colleague)
}

test "a newcomer asks to join a lab, is let in, and leaves again" with test_tabs {
  play(() => {
    (alder, _, _) = (admitted_lab("Alder"), admitted_lab("Birch"), waiting_lab("Cedar"))
    theirs = joined("di").open_tab("/")
    expect theirs.count(css("main li")) == 2
    theirs.type("Find a lab", "ald")
    expect theirs.count(css("main li")) == 1
    theirs.click("Ask to join Alder")
    expect theirs.is_visible("You've asked to join Alder")

    ours = alder.staff.open_tab("/")
    ours.click("1 person has asked to join our staff.")
    expect ours.texts(css(".staff small")) == ["di@example.com", "alder@example.com"]
    ours.click("Let di in")
    expect becomes_true(15s, () => theirs.texts(css("h1")) == ["Alder"])

    theirs.click("Details and staff")
    theirs.click("Leave")
    theirs.click("Leave the lab")
    expect theirs.is_visible("Welcome, di")
  })
}

test "asking to join gives nothing, and only the lab or a coordinator can let someone in" {
  play(() => {
    (alder, birch, di) = (admitted_lab("Alder"), admitted_lab("Birch"), joined("di"))
    di.send(Server.colleagues.ask_to_join(alder.id))
    expect di.send(Server.labs.directory()) fails e and e.kind is :forbidden
    letting_in = Server.colleagues.let_in(seen_at(alder, "di"))
    for outsider in [copy di, birch.staff] {
      expect outsider.send(Server.colleagues.at_lab(alder.id)) is none
      expect outsider.send(letting_in) fails _
      expect outsider.send(Server.colleagues.remove(seen_at(alder, "alder"))) fails e
        and e.kind is :not_found
    }

    signed_in("admin").send(letting_in)
    expect di.send(Server.labs.directory()).size == 2
  })
}

test "a coordinator can't let themselves into a lab" {
  play(() => {
    (alder, admin) = (admitted_lab("Alder"), signed_in("admin"))
    admin.send(Server.colleagues.ask_to_join(alder.id))
    expect admin.send(Server.colleagues.let_in(seen_at(alder, "Admin"))) fails e
      and e.kind is :forbidden
  })
}

test "nobody can ask to join a lab that isn't in the network" {
  play(() => {
    id = each(waiting_lab("Cedar").id, "no-such-lab")
    expect joined("di").send(Server.colleagues.ask_to_join(id)) fails e and e.kind is :not_found
  })
}

test "someone who's removed loses the network, and the last person can't walk away" with test_tabs {
  play(() => {
    alder = admitted_lab("Alder")
    di = colleague_at(alder, "di")
    tab = alder.staff.open_tab("/labs/{alder.id}")
    tab.click("Remove di")
    tab.click(css("dialog button", text: "Remove"))
    expect di.send(Server.labs.directory()) fails e and e.kind is :forbidden

    di.send(Server.colleagues.ask_to_join(alder.id))
    expect alder.staff.send(Server.colleagues.leave(alder.id)) fails e
      and e.message.starts_with("Nobody would be left")
  })
}

test "a colleague whose account is disabled doesn't count as someone who's left to answer" {
  play(() => {
    (alder, admin) = (admitted_lab("Alder"), signed_in("admin"))
    _ = colleague_at(alder, "di")
    admin.send(Server.people.set_disabled(id_of(admin, "di"), true))
    expect alder.staff.send(Server.colleagues.leave(alder.id)) fails e
      and e.message.starts_with("Nobody would be left")

    admin.send(Server.people.set_disabled(id_of(admin, "di"), false))
    alder.staff.send(Server.colleagues.leave(alder.id))
  })
}
