#!/usr/bin/env python3
"""Fills the built server with a hotel's worth of repairs, kills it, and compares what it then says
with a plain model. The steps are random, but the same on every run."""
import contextlib
import http.client
import json
import os
import random
import re
import socket
import subprocess
import tempfile
import time

ROOMS, REPAIRS, CONTRACTORS = 400, 2000, 3
MOST_FOLLOW_UPS, MOST_EVENTS = 2000, 500
PASSWORD = "a-long-password"


def wait_for(probe):
    deadline = time.monotonic() + 60
    while not (found := probe()):
        assert time.monotonic() < deadline, "the server took too long"
        time.sleep(0.05)
    return found


def is_listening(port):
    with socket.socket() as probe:
        return probe.connect_ex(("127.0.0.1", port)) == 0


@contextlib.contextmanager
def server(folder):
    port = int(os.environ["PORT"])
    settings = dict(
        DATA=f"{folder}/data", SMTP="log", ADMIN_EMAIL="mia@example.com", ADMIN_PASSWORD=PASSWORD)
    with open(f"{folder}/log", "a") as log:
        process = subprocess.Popen(
            [os.environ["PROGRAM"]], env=os.environ | settings, stdout=log, stderr=log)
    try:
        wait_for(lambda: is_listening(port))
        yield port
    finally:
        process.kill()
        process.wait()


class Client:
    def __init__(self, port):
        self.port = port
        self.headers = {"content-type": "application/json", "origin": f"http://127.0.0.1:{port}"}

    def call(self, name, status=200, **arguments):
        with contextlib.closing(http.client.HTTPConnection("127.0.0.1", self.port, 60)) as connection:
            connection.request("POST", f"/_calls/{name}", json.dumps(arguments), self.headers)
            reply = connection.getresponse()
            body = reply.read()
        assert reply.status == status, (name, reply.status, body)
        if cookies := reply.headers.get_all("set-cookie"):
            self.headers["cookie"] = "; ".join(cookie.split(";")[0] for cookie in cookies)
        return json.loads(body)

    def sign_in(self, email):
        self.call("account/sign_in", email=email, password=PASSWORD)
        return self


def mailed_codes(folder):
    with open(f"{folder}/log") as log:
        return re.findall(r"/reset#([\w.-]+)", log.read())


def hire(mia, folder):
    """Returns a client for each contractor, by id."""
    clients = {}
    for i in range(CONTRACTORS):
        email = f"trade{i}@example.com"
        mia.call("people/invite", tag=dict(name=f"Trade {i}", trade=""), email=email, role="contractor")
        code = wait_for(lambda: mailed_codes(folder)[i:])[0]
        Client(mia.port).call("reset/set_password", code=code, password=PASSWORD)
        clients[email] = Client(mia.port).sign_in(email)
    return {it["id"]: clients[it["email"]] for it in mia.call("people/list") if it["email"] in clients}


def add_rooms(mia):
    return [mia.call("rooms/add", details=dict(name=f"Room {i}", floor="")) for i in range(ROOMS)]


def work(mia, crew, rooms):
    """Lists repairs, and takes each some of the way. Returns the model of them, by number."""
    dice, model = random.Random(1), {}
    for number in range(1, REPAIRS + 1):
        order = dict(title="Crack", room_id=dice.choice(rooms), contractor_id=dice.choice(list(crew)))
        recent = [it for it in range(max(1, number - 5), number) if model[it]["status"] != "withdrawn"]
        cause = dice.choice(recent) if recent and dice.random() < 0.7 else None
        if cause:
            crew[model[cause]["contractor_id"]].call("follow_ups/record", caused_by=cause, order=order)
        else:
            mia.call("listing/add_defect", order=order)

        status = dice.choices(["open", "done", "accepted", "withdrawn"], [2, 3, 4, 1])[0]
        listed = dict(number=number, revision=1)
        if status == "withdrawn":
            mia.call("sign_off/withdraw", seen=listed, reason="Listed twice.")
        if status in ("done", "accepted"):
            crew[order["contractor_id"]].call("sign_off/mark_done", seen=listed, report={})
        if status == "accepted":
            mia.call("sign_off/accept", seen=dict(number=number, revision=2))
        model[number] = dict(order, cause=cause, status=status)
    return model


def check_readiness(mia, model):
    def rooms_with(status):
        return {it["room_id"] for it in model.values() if it["status"] == status}

    ready = {it["id"] for it in mia.call("readiness/all_rooms") if it["standing"] == "ready"}
    assert ready and ready == rooms_with("done") - rooms_with("open")


def check_chains(mia, model):
    def origin(number):
        while model[number]["cause"]:
            number = model[number]["cause"]
        return number

    traced = [(follow_up["number"], chain["defect"]["number"])
              for chain in mia.call("chains/all") for follow_up in chain["follow_ups"]]
    assert sorted(traced) == [(number, origin(number)) for number in model if model[number]["cause"]]


def check_flood(mia, crew, room_id):
    """One contractor adds all the follow-ups that they may, at their longest. Every list loads."""
    (contractor_id, contractor), (successor_id, _), (_, bystander) = crew.items()
    order = dict(title="🧱" * 120, description="🧱" * 2000, room_id=room_id, contractor_id=contractor_id)
    defect = mia.call("listing/add_defect", order=order)
    for _ in range(MOST_FOLLOW_UPS):
        contractor.call("follow_ups/record", caused_by=defect, order=order)
    contractor.call("follow_ups/record", status=400, caused_by=defect, order=order)
    assert len(mia.call("chains/all")[0]["follow_ups"]) == MOST_FOLLOW_UPS
    assert len(mia.call("repairs/in_room", room_id=room_id)) == 1 + MOST_FOLLOW_UPS
    assert len(contractor.call("workload/mine")["visits"][0]["repairs"]) == 1 + MOST_FOLLOW_UPS

    # They're still that contractor's once the defect has changed hands.
    given = order | dict(contractor_id=successor_id)
    mia.call("listing/change", number=defect, changes=dict(was=order, now=given))
    contractor.call("follow_ups/record", status=400, caused_by=defect, order=order)
    mia.call("follow_ups/record", caused_by=defect, order=order, blamed_id=contractor_id)
    assert [it["total"] for it in mia.call("chains/knock_ons")] == [MOST_FOLLOW_UPS + 1]
    assert len(bystander.call("chains/all")[0]["follow_ups"]) == MOST_FOLLOW_UPS + 1


def within_a_second(client, name, **arguments):
    """Takes the best of three, since other tests may be keeping the machine busy."""
    times = []
    for _ in range(3):
        start = time.monotonic()
        reply = client.call(name, **arguments)
        times.append(time.monotonic() - start)
    assert min(times) < 1, (name, times)
    return reply


def ten_before(number):
    return list(range(max(1, number - 10), number))


def list_long_line(mia, contractor_ids, rooms):
    """Every repair waits for the ten before it. The first three are in the first room."""
    for number in range(1, REPAIRS + 1):
        order = dict(title="Crack", room_id=rooms[number % ROOMS if number > 3 else 0],
                     contractor_id=contractor_ids[(number - 1) % CONTRACTORS], due=f"{9999 - number}-01-01")
        mia.call("listing/add_defect", order=order, waits_for=ten_before(number))


def check_long_line(mia, contractors):
    refusal = within_a_second(
        mia, "waits/change", status=400, number=1, changes=dict(was=[], now=[REPAIRS]))
    assert f"can't wait for #{REPAIRS}" in str(refusal), refusal

    rooms = within_a_second(mia, "readiness/all_rooms")
    assert [it["waiting_on"] for it in rooms] == [["Trade 0"]] + [[]] * (ROOMS - 1)
    assert sum(it["held"] for it in rooms) == REPAIRS - 1

    workloads = [within_a_second(it, "workload/mine") for it in contractors]
    (first,) = [it for work in workloads for visit in work["visits"] for it in visit["repairs"]]
    assert first["number"] == 1 and [it["number"] for it in first["holding_up"]] == list(range(2, 12))
    held = {it["number"]: [other["number"] for other in it["open_waits"]]
            for work in workloads for it in work["held"]}
    assert held == {number: ten_before(number) for number in range(2, REPAIRS + 1)}

    lines = within_a_second(mia, "register/lines")
    assert [it["waits_for"] for it in lines] == [ten_before(it) for it in range(1, REPAIRS + 1)]
    offer = within_a_second(mia, "waits/offer", room_id="", chosen=[], search=f"#{REPAIRS}")
    assert [it["number"] for it in offer["others"]] == [REPAIRS]


def check_crowded_room(mia, crew, room_id):
    """All but #1 wait for it and for the eight before them, so each can gain one wait. Then #1 is
    marked done with the longest form. Every follow-up but the last waits for the end of that line,
    so each of those is passed over by all of the repairs."""
    contractor_id, contractor = next(iter(crew.items()))
    order = dict(title="Crack", room_id=room_id, contractor_id=contractor_id)
    chosen = [[]] + [sorted({1, *ten_before(number)[-8:]}) for number in range(2, REPAIRS + 1)]
    for waits_for in chosen:
        mia.call("listing/add_defect", order=order, waits_for=waits_for)

    rows = [[REPAIRS]] * (MOST_FOLLOW_UPS - 1) + [[]]
    follow_ups = [dict(id=i, order=order, waits_for=it) for i, it in enumerate(rows)]
    start = time.monotonic()
    contractor.call(
        "sign_off/mark_done", seen=dict(number=1, revision=1), report=dict(follow_ups=follow_ups))
    assert time.monotonic() - start < 10, "this takes about half a second on an idle machine"

    last = REPAIRS + MOST_FOLLOW_UPS
    lines = mia.call("register/lines")
    assert [it["waits_for"] for it in lines] == [[]] + [it + [last] for it in chosen[1:]] + rows
    assert [it["what"] for it in mia.call("history/of_repair", number=REPAIRS)] == [
        "listed it", f"made it wait for #{last}"]


def check_long_history(mia, crew, room_id):
    """Each contractor in turn adds all the notes that they may, at their longest, the last with
    "done". The manager can still read the history, and send the repair back."""
    order = dict(title="Crack", room_id=room_id, contractor_id=next(iter(crew)))
    number, longest = mia.call("listing/add_defect", order=order), "🧱" * 2000

    def seen():
        return mia.call("repairs/summary", number=number)["version"]

    for contractor_id, contractor in crew.items():
        given = order | dict(contractor_id=contractor_id)
        order = mia.call("listing/change", number=number, changes=dict(was=order, now=given))
        for _ in range(MOST_EVENTS - 1):
            contractor.call("history/add_note", seen=seen(), note=longest)
        contractor.call("sign_off/mark_done", seen=seen(), report=dict(note=longest))
        contractor.call("history/add_note", status=400, seen=seen(), note=longest)
        contractor.call("sign_off/take_back", status=400, seen=seen())
        mia.call("sign_off/send_back", seen=seen(), reason="Loose.")

    history = within_a_second(mia, "history/of_repair", number=number)
    assert sum(it.get("note") == longest for it in history) == CONTRACTORS * MOST_EVENTS


def main():
    with tempfile.TemporaryDirectory() as folder:
        with server(folder) as port:
            mia = Client(port).sign_in("mia@example.com")
            model = work(mia, hire(mia, folder), add_rooms(mia))
        with server(folder) as port:
            mia = Client(port).sign_in("mia@example.com")
            check_readiness(mia, model)
            check_chains(mia, model)
    with tempfile.TemporaryDirectory() as folder, server(folder) as port:
        mia = Client(port).sign_in("mia@example.com")
        room_id = mia.call("rooms/add", details=dict(name="Hall", floor=""))
        check_flood(mia, hire(mia, folder), room_id)
    with tempfile.TemporaryDirectory() as folder, server(folder) as port:
        mia = Client(port).sign_in("mia@example.com")
        crew = hire(mia, folder)
        list_long_line(mia, list(crew), add_rooms(mia))
        check_long_line(mia, crew.values())
    with tempfile.TemporaryDirectory() as folder, server(folder) as port:
        mia = Client(port).sign_in("mia@example.com")
        room_id = mia.call("rooms/add", details=dict(name="Hall", floor=""))
        check_crowded_room(mia, hire(mia, folder), room_id)
    with tempfile.TemporaryDirectory() as folder, server(folder) as port:
        mia = Client(port).sign_in("mia@example.com")
        room_id = mia.call("rooms/add", details=dict(name="Hall", floor=""))
        check_long_history(mia, hire(mia, folder), room_id)


if __name__ == "__main__":
    main()
