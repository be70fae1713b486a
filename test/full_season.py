#!/usr/bin/env python3
"""Puts a whole season through the built server, restarts it, and reads each screen's data back."""
import json, os, subprocess, tempfile, time, urllib.error, urllib.request, uuid
from concurrent.futures import ThreadPoolExecutor
from contextlib import contextmanager
from datetime import date, timedelta

BADGES, DAYS = 100, 90
FIRST_DAY = date.today() - timedelta(days=DAYS + 2)
URL = os.environ["URL"]
browser = urllib.request.build_opener(
    urllib.request.HTTPCookieProcessor(), urllib.request.ProxyHandler({})
)


def call(export, **arguments):
    headers = {"content-type": "application/json", "origin": URL, "idempotency-key": str(uuid.uuid4())}
    request = urllib.request.Request(f"{URL}/_calls/{export}", json.dumps(arguments).encode(), headers)
    try:
        return json.load(browser.open(request, timeout=60))
    except urllib.error.HTTPError as refusal:
        raise SystemExit(f"{export}: {refusal.code} {refusal.read().decode()}")


def timed(export, **arguments):
    start = time.monotonic()
    result = call(export, **arguments)
    print(f"{export}: {(time.monotonic() - start) * 1000:.0f} ms")
    return result


@contextmanager
def server(data):
    settings = {"DATA": data, "ADMIN_EMAIL": "admin@example.com", "ADMIN_PASSWORD": "a-password"}
    process = subprocess.Popen([os.environ["PROGRAM"]], env=os.environ | settings, stderr=subprocess.DEVNULL)
    try:
        for _ in range(300):
            try:
                browser.open(f"{URL}/healthz", timeout=5)
                break
            except OSError:
                time.sleep(0.1)
        call("account/sign_in", email="admin@example.com", password="a-password")
        yield
    finally:
        process.terminate()
        process.wait()


def at(day, hour):
    return f"{FIRST_DAY + timedelta(days=day)}T{hour:02}:00:00Z"


def worker_for(badge, day):
    return f"W{(badge + day) % BADGES}"


def lend_every_day(badge):
    for day in range(DAYS):
        call("corrections/add_missed", number=badge, worker=worker_for(badge, day),
             out_at=at(day, 8), ended_at=at(day, 17), reason="From the paper register")


with tempfile.TemporaryDirectory() as folder:
    with server(f"{folder}/data"):
        call("stock/add", first=1, last=BADGES)
        for n in range(BADGES):
            call("roster/add", name=f"Worker {n}", staff_number=f"W{n}")
        with ThreadPoolExecutor(8) as clerks:
            list(clerks.map(lend_every_day, range(1, BADGES + 1)))

    with server(f"{folder}/data"):
        assert [card["status"] for card in timed("cards/all")] == ["to_clear"] * BADGES
        assert len(timed("roster/list")) == BADGES
        assert timed("loan_list/page", query={"search": "worker"})["total"] == BADGES * DAYS
        assert timed("log_list/page", query={})["total"] == BADGES * (DAYS + 1)
        assert len(timed("timeline/of_badge", number=7)["events"]) == 2 * DAYS
        assert len(timed("overview/lapses")) == BADGES * (DAYS - 1)
        lanes = timed("overview/chart", at=at(40, 12), zoom="month")["lanes"]
        assert [lane["holder"]["staff_number"] for lane in lanes] == [
            worker_for(badge, 40) for badge in range(1, BADGES + 1)
        ]

        assert timed("checks/list") == []
        for badge in range(1, BADGES + 1):
            call("corrections/add_missed", number=badge, worker=worker_for(badge, DAYS),
                 out_at=at(DAYS, 8), reason="Still out")
        assert [row["badge"] for row in timed("checks/list")] == list(range(1, BADGES + 1))
