#!/usr/bin/env python3
"""Fills the built server with 20,000 cases in 500 villages, and times the figures and searches.

    stet build && PROGRAM=tmp/main slow/large_book.py

Each case has a farmer of its own, all are for one problem, and every farmer's and village's name is
100 letters with accents, since each of those makes it slower. Adding the farmers takes minutes.
"""
import csv, http.client, io, json, os, subprocess, tempfile, threading, time, uuid
from collections import Counter
from concurrent.futures import ThreadPoolExecutor

CASES, VILLAGES, TIME_LIMIT = 20_000, 500, 0.5
ENDINGS = ["Helped", "Didn't help", "Couldn't try", "Following", "Lost"]
PORT = int(os.environ.get("PORT", 8093))
cookie = ""
local = threading.local()


def request(method, path, body=None):
    if not hasattr(local, "connection"):
        local.connection = http.client.HTTPConnection("127.0.0.1", PORT, timeout=60)
    headers = {
        "Content-Type": "application/json",
        "Cookie": cookie,
        "Idempotency-Key": str(uuid.uuid4()),
        "Origin": f"http://127.0.0.1:{PORT}",
    }
    local.connection.request(method, path, body, headers)
    reply = local.connection.getresponse()
    text = reply.read().decode("utf-8-sig")
    assert reply.status == 200, (path, body, reply.status, text)
    return reply, text


def call(name, **arguments):
    return json.loads(request("POST", f"/_calls/{name}", json.dumps(arguments))[1])


def reconnect():
    """The server closes a connection that has been idle for long."""
    vars(local).clear()


def sign_in():
    global cookie
    for _ in range(300):
        try:
            reconnect()
            request("GET", "/healthz")
            break
        except OSError:
            time.sleep(0.1)
    login = json.dumps({"email": "admin@example.com", "password": "a-long-password"})
    cookie = request("POST", "/_calls/account/sign_in", login)[0].getheader("Set-Cookie").split(";")[0]


def village(number):
    return f"Mũrang'a {number % VILLAGES:03} ".ljust(100, "Ũ")


def farmer_name(number):
    return f"Wanjikũ {number:05}. ".ljust(100, "Ũ")


def fill():
    """Returns the id of some advice, of a case that needs advice, and the figures to expect."""
    # The line begins a day behind, so that a wait of one day can be ended by moving it east.
    call("line/set_time_zone", change={"was": "UTC", "now": "Pacific/Honolulu"})
    problem = call("problems/add", topic={"crop": "Maize", "name": "Armyworm"})
    for number in range(20):
        guidance = {"title": f"Advice {number}", "instructions": "", "wait_days": 1}
        call("recommendations/add", problem_id=problem, guidance=guidance)
    listings = call("recommendations/book")[0]["listings"]
    next_week = time.strftime("%Y-%m-%d", time.gmtime(time.time() + 7 * 86_400))

    # In each village, 21 farmers are given the first advice, and one is given each of the rest.
    def begin(number):
        details = {"name": farmer_name(number), "village": village(number), "phone": f"07{number:08}"}
        farmer = call("farmers/add", details=details)
        case = call("callbacks/open", farmer_id=farmer, problem_id=problem, note="")
        listing = listings[max(0, number // VILLAGES - 20)]
        call("callbacks/advise", id=case, seen=listing, call_on=next_week)
        return case

    # With a fifth of them left alone, this stays within the 100,000 saves that a user has in a day.
    def finish(case, ending):
        if ending == "Following":
            return
        call("callbacks/pick_up", id=case)
        file = call("cases/file", id=case)
        if ending == "Lost":
            return call("callbacks/close", seen=file["revision"], closure="unreachable", note="")
        day = file["earliest_day_acted"]
        outcomes = {"Helped": {"helped": day}, "Didn't help": {"failed": day}}
        report = {"ended": outcomes.get(ending, {"not_tried": "cost"})}
        call("callbacks/record", seen=file["revision"], report=report, note="")

    endings = [ENDINGS[number // VILLAGES % 5] for number in range(CASES)]
    with ThreadPoolExecutor(4) as pool:
        cases = list(pool.map(begin, range(CASES)))
        reconnect()
        call("line/set_time_zone", change={"was": "Pacific/Honolulu", "now": "Pacific/Kiritimati"})
        list(pool.map(finish, cases, endings))

    expected = Counter(endings) + Counter({"Given": CASES})
    return listings[0]["id"], cases[endings.index("Couldn't try")], expected


def timed(what, ask):
    times = []
    for _ in range(5):
        start = time.monotonic()
        answer = ask()
        times.append(time.monotonic() - start)
    median = sorted(times)[2]
    print(f"{what}: {median * 1000:.0f} ms")
    assert median < TIME_LIMIT, what
    return answer


def figures_of(score):
    tally = score["tally"]
    return Counter({
        "Given": score["given"], "Helped": tally["helped"], "Didn't help": tally["failed"],
        "Couldn't try": tally["untried"], "Following": score["pending"], "Lost": score["lost"],
    })


def check(advice, case, expected):
    def screen(name, choice, **arguments):
        return call(name, choice=choice, **arguments), call("choices/offered", choice=choice)

    overview, offered = timed("Results", lambda: screen("results/overview", {}))
    assert figures_of(overview["total"]) == expected
    assert offered["villages"] == [village(number) for number in range(VILLAGES)]

    detail, _ = timed("A recommendation", lambda: screen("results/detail", {}, id=advice))
    assert [row["score"]["given"] for row in detail["villages"]] == [21] * VILLAGES

    one_village = {"village": village(7).upper()}
    overview, _ = timed("Results in a village", lambda: screen("results/overview", one_village))
    assert overview["total"]["given"] == CASES // VILLAGES
    detail, _ = timed("A recommendation in a village", lambda: screen("results/detail", one_village, id=advice))
    assert len(detail["latest"]) == 13

    suggested = timed("The suggestions", lambda: call("suggestions/for_case", id=case))
    assert suggested["offered"][-1]["local"]["tally"] == {"helped": 5, "failed": 4, "untried": 4}

    text = timed("The download", lambda: request("GET", "/results.csv")[1])
    rows = list(csv.DictReader(io.StringIO(text)))
    assert {name: sum(int(row[name]) for row in rows) for name in expected} == expected


def check_searches():
    searches = [("", CASES), ("wanji\u200bku", CASES), ("00007.", 1), ("Otiena", 0)]
    for screen, sort in [("farmers", "name"), ("cases", "farmer")]:
        for typed, count in searches:
            query = {"search": typed, "sort": sort}
            found = timed(f"Searching {screen} for {typed[:12]!r}", lambda: call(f"{screen}/list", query=query))
            assert found["total"] == count


def start(program, folder):
    settings = {"PORT": str(PORT), "DATA": folder, "ADMIN_EMAIL": "admin@example.com", "ADMIN_PASSWORD": "a-long-password"}
    return subprocess.Popen([program], env=os.environ | settings, stderr=subprocess.DEVNULL)


if __name__ == "__main__":
    with tempfile.TemporaryDirectory() as folder, start(os.environ["PROGRAM"], f"{folder}/data") as server:
        try:
            sign_in()
            book = fill()
            reconnect()
            check(*book)
            check_searches()
        finally:
            server.terminate()
