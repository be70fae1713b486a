#!/usr/bin/env python3
"""Puts a whole season through the built server, restarts it, and reads each screen's data back."""
import json, os, re, subprocess, tempfile, time, urllib.error, urllib.request, uuid
from concurrent.futures import ThreadPoolExecutor
from contextlib import contextmanager
from datetime import date, timedelta

BADGES, DAYS = 100, 90
FIRST_DAY = date.today() - timedelta(days=DAYS + 2)
URL = os.environ["URL"]


def new_browser():
    return urllib.request.build_opener(urllib.request.HTTPCookieProcessor(), urllib.request.ProxyHandler({}))


supervisor, officer = new_browser(), new_browser()


def call(export, by=supervisor, csv=None, **arguments):
    body, kind = json.dumps(arguments), "application/json"
    if csv:
        part = "--boundary\r\ncontent-disposition: form-data; name="
        body = f'{part}"arguments"\r\n\r\n{body}\r\n{part}"file"; filename="a.csv"\r\n\r\n{csv}\r\n--boundary--\r\n'
        kind = "multipart/form-data; boundary=boundary"
    headers = {"content-type": kind, "origin": URL, "idempotency-key": str(uuid.uuid4())}
    request = urllib.request.Request(f"{URL}/_calls/{export}", body.encode(), headers)
    try:
        return json.load(by.open(request, timeout=60))
    except urllib.error.HTTPError as refusal:
        raise SystemExit(f"{export}: {refusal.code} {refusal.read().decode()}")


def timed(export, **arguments):
    start = time.monotonic()
    result = call(export, **arguments)
    print(f"{export}: {(time.monotonic() - start) * 1000:.0f} ms")
    return result


@contextmanager
def server(data):
    settings = {"DATA": data, "ADMIN_EMAIL": "admin@example.com", "ADMIN_PASSWORD": "a-password", "SMTP": "log"}
    with open(f"{data}.log", "w") as log:
        process = subprocess.Popen([os.environ["PROGRAM"]], env=os.environ | settings, stdout=log, stderr=log)
    try:
        for _ in range(300):
            try:
                supervisor.open(f"{URL}/healthz", timeout=5)
                break
            except OSError:
                time.sleep(0.1)
        call("account/sign_in", email="admin@example.com", password="a-password")
        yield
    finally:
        process.terminate()
        process.wait()


def sign_in_officer(log_path):
    call("people/invite", name="Otto", email="otto@example.com", role="officer")
    for _ in range(300):
        with open(log_path) as log:
            if link := re.search(r"/reset#([\w.-]+)", log.read()):
                break
        time.sleep(0.1)
    call("reset/set_password", by=officer, code=link[1], password="a-password")
    call("account/sign_in", by=officer, email="otto@example.com", password="a-password")


def at(day, hour, minute=0):
    return f"{FIRST_DAY + timedelta(days=day)}T{hour:02}:{minute:02}:00Z"


def worker_for(badge, day):
    return f"W{(badge + day) % BADGES}"


def lend_every_day(badge):
    for day in range(DAYS):
        call("corrections/add_missed", number=badge, worker=worker_for(badge, day),
             out_at=at(day, 8), ended_at=at(day, 17), reason="From the paper register")


def import_swipes(swipes):
    """Each file is as large as one may be, in rows and in bytes, and so is each door's name."""
    for start in range(0, len(swipes), 5000):
        rows = [f"{badge},{when},{door:.<100}\n" for badge, when, door in swipes[start:start + 5000]]
        csv = ("badge,time,door\n" + "".join(rows)).ljust(1_000_000)
        counts = timed("door_import/add_file", by=officer, csv=csv, file=1, zone_name="UTC")
        assert counts == {"added": 5000, "repeated": 0, "skipped": 0}


with tempfile.TemporaryDirectory() as folder:
    with server(f"{folder}/data"):
        call("stock/add", first=1, last=BADGES)
        for n in range(BADGES):
            call("roster/add", name=f"Worker {n}", staff_number=f"W{n}")
        with ThreadPoolExecutor(8) as clerks:
            list(clerks.map(lend_every_day, range(1, BADGES + 1)))

    with server(f"{folder}/data"):
        assert [card["status"] for card in timed("cards/all")] == ["to_clear"] * BADGES
        assert len(timed("roster/list")) == BADGES
        assert timed("loan_list/page", query={"search": "worker"})["total"] == BADGES * DAYS
        assert timed("log_list/page", query={})["total"] == BADGES * (DAYS + 1)

        # Worker 7 has had most of the other badges too.
        for export, total in [("loan_list/page", DAYS), ("log_list/page", DAYS + 1)]:
            own = timed(export, query={"page_size": 100}, badge=7)
            assert own["total"] == total and [row["badge"] for row in own["rows"]] == [7] * total

        assert len(timed("timeline/of_badge", number=7)["events"]) == 2 * DAYS
        assert len(timed("overview/lapses")) == BADGES * (DAYS - 1)
        lanes = timed("overview/chart", at=at(40, 12), zoom="month")["lanes"]
        assert [lane["holder"]["staff_number"] for lane in lanes] == [
            worker_for(badge, 40) for badge in range(1, BADGES + 1)
        ]

        assert timed("checks/list") == []
        for badge in range(1, BADGES + 1):
            call("corrections/add_missed", number=badge, worker=worker_for(badge, DAYS),
                 out_at=at(DAYS, 8), reason="Still out")
        assert [row["badge"] for row in timed("checks/list")] == list(range(1, BADGES + 1))
        assert timed("checks/count") == BADGES

        # Two in every five of these 50,000 swipes come after that day's return.
        sign_in_officer(f"{folder}/data.log")
        import_swipes([(badge, at(day, hour), f"Door {hour}h")
                       for day in range(50) for badge in range(1, BADGES + 1) for hour in range(12, 22)])
        assert timed("swipe_list/count") == 20_000
        assert timed("swipe_list/page", query={}, scope="to_review")["total"] == 20_000
        assert timed("swipe_list/page", query={}, scope="every_swipe")["rows"][0]["badge"] == 1
        assert timed("swipe_list/page", query={"search": "worker door 21h"}, scope="every_swipe")["total"] == 5000
        assert len(timed("cards/all")) == BADGES

        # One review can take in as many again.
        import_swipes([(7, at(day, hour, minute), door) for door in ["Dock", "Hall", "Yard", "Gate"]
                       for day in range(50) for hour in range(18, 23) for minute in range(50)])
        rows = timed("swipe_list/of_badge", number=7, scope="to_review")
        assert len(rows) == 50_200
        shown = [(row["saved_key"], row["finding"]["found"]) for row in rows]
        timed("reviews/accept", by=officer, number=7, shown=shown, note="A faulty reader")
        assert timed("swipe_list/count") == 19_800

        # A lost badge that has been cleared opens a whole file's doors in one minute.
        def card():
            return call("cards/all")[6]

        assert timed("last_door/of_badge", number=7) == "none_on_record"
        call("losses/report", seen=card(), note="")
        call("security/confirm_cleared", by=officer, seen=card())
        seen = card()
        import_swipes([(7, seen["cleared_at"], f"Door {n:04}") for n in reversed(range(5000))])
        assert card()["opened_door"] and card()["since"] == seen["since"]
        last = timed("last_door/of_badge", number=7)["swiped"]
        assert last == {"door": f"{'Door 0000':.<100}", "at": seen["cleared_at"], "was_lost": True}
        timed("losses/withdraw", by=officer, seen=seen, reason="Wrong number", was_returned=False)

        # Every badge comes back, is cleared and opens a door, and then has that clearance withdrawn.
        for number in range(BADGES):
            call("desk/take_back", seen=call("cards/all")[number])
            call("security/confirm_cleared", by=officer, seen=call("cards/all")[number])
        import_swipes([(it["number"], it["cleared_at"], f"Exit {n}") for it in call("cards/all") for n in range(50)])
        offered = timed("security/withdrawable", by=officer)
        assert len(offered) == BADGES
        for clearance in offered:
            call("security/withdraw_clearance", by=officer, seen=clearance["card"], reason="Incident 4411")
        assert [it["opened_door"] for it in timed("cards/all")] == [True] * BADGES
        assert timed("log_list/page", query={"search": "incident 4411"})["total"] == BADGES
        assert timed("loan_list/page", query={"search": "0"})["total"] == DAYS + 1

        # The most lines that a file can have, and the most cells.
        for csv in ["badge,time,door\n9999".ljust(1_000_000, "\n"),
                    "badge,time,door".ljust(500_000, ",") + "\n9999".ljust(499_990, ",")]:
            counts = timed("door_import/add_file", by=officer, csv=csv, file=1, zone_name="UTC")
            assert counts == {"added": 0, "repeated": 0, "skipped": 1}
