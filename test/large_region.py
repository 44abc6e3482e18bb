#!/usr/bin/env python3
"""Fills the built server with a large region, and checks trials, plans and each screen's time."""
import http.client, json, os, random, re, subprocess, sys, time, urllib.request, uuid

LABS, TESTS, AREAS = 100, 10, 10
DAILY, SPARE, PROMISED = 50, 30, 20
MOST_SAMPLES = 1_000_000
PORT, PASSWORD = int(os.environ["PORT"]), "a-long-password"
SLOWEST_QUERY = 5.0  # In seconds. This leaves room for a busy machine.


class Person:
    # Each person has a loopback address of their own, since sign-ins are limited by address.
    def __init__(self, number):
        self.source, self.cookie = (f"127.0.1.{number}", 0), ""

    def call(self, export, **arguments):
        connection = http.client.HTTPConnection("127.0.0.1", PORT, 30, self.source)
        connection.request("POST", f"/_calls/{export}", json.dumps(arguments), {
            "content-type": "application/json",
            "origin": f"http://127.0.0.1:{PORT}",
            "cookie": self.cookie,
            "idempotency-key": str(uuid.uuid4()),
        })
        reply = connection.getresponse()
        body = reply.read()
        connection.close()
        assert reply.status == 200, (export, reply.status, body)
        self.cookie = reply.getheader("set-cookie", self.cookie).split(";")[0]
        return json.loads(body)

    def timed(self, export, **arguments):
        start = time.monotonic()
        result = self.call(export, **arguments)
        seconds = time.monotonic() - start
        print(f"{export}: {seconds * 1000:.0f} ms")
        assert seconds < SLOWEST_QUERY, export
        return result


def wait_for(attempt):
    for _ in range(3000):
        if found := attempt():
            return found
        time.sleep(0.01)
    sys.exit(f"gave up waiting. The log ends: {log()[-2000:]}")


def log():
    with open("server.log") as file:
        return file.read()


def mailed_codes():
    return re.findall(r"/reset#([\w-]+)", log())


def add_lab(admin, number, tests):
    person, email = Person(number + 2), f"lab{number}@example.com"
    admin.call("people/invite", name=f"Person {number}", email=email, role="member")
    code = wait_for(lambda: mailed_codes()[number:])[0]
    person.call("reset/set_password", code=code, password=PASSWORD)
    person.call("account/sign_in", email=email, password=PASSWORD)

    area = f"Area {number * AREAS // LABS}"
    details = {"name": f"Lab {number}", "town": "Town", "area": area, "phone": "555-0100"}
    person.lab_id = person.call("labs/register", details=details)
    admin.call("labs/admit", seen={"id": person.lab_id, "details": details, "status": "waiting"})
    for test in tests:
        person.call("listings/add", test=test, figures={"daily": DAILY, "spare": SPARE})
    return person


def agree(asker, backup, test, samples=PROMISED):
    asker.call("requests/ask", backup_id=backup.lab_id, test=test, samples=samples)
    backup.call("requests/accept", seen=backup.call("requests/open")[0]["terms"])


def most_covered(daily, spare, promised):
    """A textbook maximum flow, which starts from nothing, and takes large steps before small."""
    left = {node: {} for node in ["source", "sink", *daily, *spare]}
    edges = {("source", lab): samples for lab, samples in daily.items()}
    edges |= {(lab, "sink"): samples for lab, samples in spare.items()}
    for (start, end), samples in (edges | promised).items():
        left[start][end], left[end][start] = samples, 0

    def push(node, step, seen):
        seen.add(node)
        for end, samples in left[node].items():
            if samples >= step and end not in seen and (end == "sink" or push(end, step, seen)):
                left[node][end] -= step
                left[end][node] += step
                return True
        return False

    for power in reversed(range(MOST_SAMPLES.bit_length())):
        while push("source", 2**power, set()):
            pass
    return sum(left["sink"].values())


def check_tangle(admin, labs, test):
    """Half the labs close, with huge figures. The first has 50 backups, and the last just one."""
    draw, closed, backups = random.Random(1).randint, labs[: LABS // 2], labs[LABS // 2 :]
    daily = {lab: draw(1, MOST_SAMPLES) for lab in closed}
    spare = {lab: draw(1, MOST_SAMPLES) for lab in backups}
    for lab in labs:
        figures = {"daily": daily.get(lab, 0), "spare": spare.get(lab, 0)}
        lab.call("listings/add", test=test, figures=figures)

    promised = {}
    for number, asker in enumerate(closed):
        for backup in backups[number:]:
            promised[asker, backup] = draw(1, min(daily[asker], spare[backup]))
            agree(asker, backup, test, promised[asker, backup])

    closed_ids = [lab.lab_id for lab in closed]
    outcomes = admin.timed("trials/run", closed_ids=closed_ids)["tests"]
    needs = {outcome["test"]: outcome["needs"] for outcome in outcomes}
    assert sum(need["covered"] for need in needs[test]) == most_covered(daily, spare, promised)

    admin.call("drills/save", closed_ids=closed_ids, name="Flood")
    uncovered = sum(need["uncovered"] for of_test in needs.values() for need in of_test)
    assert admin.timed("drills/risks")["saved"][0]["uncovered"] == uncovered

    # With the later backups left out, the others only find room by moving labs along to those.
    gaps = {lab: need["uncovered"] for lab in closed for need in needs[test] if is_at(need, lab)}
    asked, left_out = backups[: LABS // 4], backups[LABS // 4 :]
    choice = {"closed_ids": closed_ids, "left_out_ids": [lab.lab_id for lab in left_out]}
    plan = admin.timed("trial_plans/show", **choice)
    [of_test] = [it for it in plan["tests"] if it["test"] == test]
    added = sum(line["adds"] for line in of_test["lines"])
    assert 0 < added == sum(gaps.values()) - of_test["uncovered"]

    # A lab's new promises pass through a node of their own, which holds them to its gap.
    new = {(lab, ("new", lab)): gap for lab, gap in gaps.items()}
    new |= {(("new", lab), backup): MOST_SAMPLES for lab in closed for backup in asked}
    most = most_covered(daily | {("new", lab): 0 for lab in closed}, spare, promised | new)
    assert of_test["uncovered"] == sum(daily.values()) - most
    check_plan_comes_true(admin, labs, plan, choice)


def is_at(need, lab):
    return need["lab"]["id"] == lab.lab_id


def check_plan_comes_true(admin, labs, plan, choice):
    count = sum(len(test["lines"]) for test in plan["tests"])
    assert admin.timed("trial_plans/send", **choice, seen=plan["digest"], note="🌊" * 500) == count
    assert len(admin.timed("proposals/list")) == count
    labs[0].timed("proposals/waiting")

    by_id = {lab.lab_id: lab for lab in labs}
    for asker in labs:
        for waiting in asker.call("proposals/waiting"):
            seen = waiting["listed"]["proposed"]
            asker.call("proposals/take_up", seen=seen, samples=seen["total"])
            backup = by_id[seen["pairing"]["backup_id"]]
            backup.call("requests/accept", seen=backup.call("requests/open")[0]["terms"])

    outcomes = admin.call("trials/run", closed_ids=choice["closed_ids"])["tests"]
    left = {it["test"]: sum(need["uncovered"] for need in it["needs"]) for it in outcomes}
    assert all(left[it["test"]] == it["uncovered"] for it in plan["tests"])
    assert {it["status"] for it in admin.call("proposals/list")} == {"met"}


def check_largest_part(asker, backup, test):
    for lab in (asker, backup):
        lab.call("listings/add", test=test, figures={"daily": MOST_SAMPLES, "spare": MOST_SAMPLES})
    asker.call("requests/ask", backup_id=backup.lab_id, test=test, samples=MOST_SAMPLES)
    seen, note = backup.call("requests/open")[0]["terms"], "🌊" * 500
    backup.timed("requests/accept_part", seen=seen, samples=MOST_SAMPLES - 1, note=note)
    for lab in (asker, backup):
        entry = lab.timed("history/list")["entries"][0]
        assert "999,999 of the 1,000,000 samples" in entry["summary"] and entry["note"] == note


def check_answers_in_a_row(admin, labs):
    """Every lab asks the first for the most, and it answers them all after one look."""
    test, (backup, *askers) = "../" * 19 + "🌊/.", labs
    admin.call("catalog/add", name=test)
    for lab in labs:
        lab.call("listings/add", test=test, figures={"daily": MOST_SAMPLES, "spare": MOST_SAMPLES})
    for asker in askers:
        asker.call("requests/ask", backup_id=backup.lab_id, test=test, samples=MOST_SAMPLES)

    for done, request in enumerate(backup.timed("requests/open")):
        backup.call("requests/accept", seen=request["terms"], accepted_here=done * MOST_SAMPLES)
    capacities = admin.timed("listings/at_lab", lab_id=backup.lab_id)
    [listed] = [it for it in capacities if it["test"] == test]
    assert [it["samples"] for it in listed["promises"]] == [MOST_SAMPLES] * len(askers)

    # The test's name is as long as it may be, and would be another path if it weren't escaped.
    address = f"http://127.0.0.1:{PORT}/tests/{urllib.parse.quote(test, safe='')}"
    headers = {"cookie": backup.cookie, "accept": "text/html"}
    with urllib.request.urlopen(urllib.request.Request(address, headers=headers)) as reply:
        assert f"<h1>{test}</h1>" in reply.read().decode()


def main():
    wait_for(lambda: "listening" in log())
    admin = Person(1)
    admin.call("account/sign_in", email="admin@example.com", password=PASSWORD)
    *tests, tangled_test, largest_test = admin.call("catalog/names")[: TESTS + 2]
    labs = [add_lab(admin, number, tests) for number in range(LABS)]

    # The labs stand in a ring, and each is backed up by the next two.
    for number, lab in enumerate(labs):
        for test in tests:
            for step in (1, 2):
                agree(lab, labs[(number + step) % LABS], test)

    # With half the ring closed, only the first two open labs are called on. One is full, and the
    # other keeps its one promise.
    closed = [lab.lab_id for lab in labs[: LABS // 2]]
    trial = admin.timed("trials/run", closed_ids=closed)
    uncovered = sum(need["uncovered"] for test in trial["tests"] for need in test["needs"])
    assert uncovered == TESTS * (len(closed) * DAILY - SPARE - PROMISED), uncovered

    assert len(admin.timed("drills/risks")["areas"]) == AREAS
    assert len(labs[0].timed("region/shared_capacity")) == LABS * TESTS
    assert len(labs[0].timed("planning/overview")) == TESTS
    assert len(labs[0].timed("planning/plan", test=tests[0])["suggestions"]) == LABS - 1
    assert labs[0].timed("labs/unstaffed") == []
    check_tangle(admin, labs, tangled_test)
    check_largest_part(labs[0], labs[-1], largest_test)
    check_answers_in_a_row(admin, labs)


settings = {"ADMIN_EMAIL": "admin@example.com", "ADMIN_PASSWORD": PASSWORD, "SMTP": "log"}
with open("server.log", "w") as output:
    server = subprocess.Popen(
        [os.environ["PROGRAM"]], env=os.environ | settings, stdout=output, stderr=output
    )
try:
    main()
finally:
    server.terminate()
    server.wait()
