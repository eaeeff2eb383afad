#!/usr/bin/env python3
"""Runs the built server with a very full studio: 96 pupils for a year, a quarter of them often away.

It puts them all on the waiting list, changes makeups, checks the totals before and after a restart,
takes the whole year off, does that again with every day canceled, and prints the slowest call of
each kind.
"""
import datetime
import json
import os
import subprocess
import tempfile
import time
import urllib.error
import urllib.request
import uuid

URL = os.environ["URL"]
TEACHER = {"email": "teacher@example.com", "password": "a-long-password"}
DAYS = ["monday", "tuesday", "wednesday", "thursday", "friday", "saturday"]
NO_RELAY = {"SMTP": "127.0.0.1:1", "MAIL_FROM": "app@example.com", "SITE_URL": "https://app.example"}

browser = urllib.request.build_opener(
    urllib.request.ProxyHandler({}), urllib.request.HTTPCookieProcessor()
)
slowest = {}


def call(export, is_refused=False, **arguments):
    headers = {"Content-Type": "application/json", "Idempotency-Key": str(uuid.uuid4()), "Origin": URL}
    request = urllib.request.Request(f"{URL}/_calls/{export}", json.dumps(arguments).encode(), headers)
    began = time.monotonic()
    try:
        reply = browser.open(request, timeout=30).read()
    except urllib.error.HTTPError as refusal:
        reply = refusal.read()
        if not is_refused:
            raise SystemExit(f"{export}: {refusal.code} {reply.decode()}")
    slowest[export] = max(slowest.get(export, 0), time.monotonic() - began)
    return json.loads(reply or "null")


def with_server(folder, work, **more_settings):
    settings = more_settings | {"DATA": folder, "ADMIN_EMAIL": TEACHER["email"], "ADMIN_PASSWORD": TEACHER["password"]}
    server = subprocess.Popen([os.environ["PROGRAM"]], env=os.environ | settings, stderr=subprocess.DEVNULL)
    try:
        for _ in range(300):
            try:
                browser.open(f"{URL}/healthz")
                break
            except OSError:
                time.sleep(0.1)
        call("account/sign_in", **TEACHER)
        work()
    finally:
        server.terminate()
        server.wait()


def enroll(number):
    minute = 12 * 60 + number // 6 * 30
    weekly = {"weekday": DAYS[number % 6], "start": f"{minute // 60}:{minute % 60:02}", "minutes": 30}
    family = call("families/add", name=f"Family {number}")
    return family, call("pupils/add", family_id=family, name=f"Pupil {number}", weekly=weekly)


def fill_studio():
    utc = {"notice_hours": 24, "time_zone": "UTC"}
    call("studio/save_settings", change={"was": utc, "now": utc | {"time_zone": "Europe/London"}})
    pupils = [enroll(number) for number in range(96)]
    first = datetime.date.today() + datetime.timedelta(days=7)
    term = {"kind": "term", "name": "Year", "first": str(first), "last": str(first + datetime.timedelta(days=363))}
    call("studio/add_period", dates=term)

    for family, _ in pupils[:24]:
        upcoming = call("lessons/upcoming", family_id=family)
        assert len(upcoming) == 52
        for listed in upcoming[::4]:
            call("lessons/release", seen=listed["lesson"], accepts_nothing=False)

    for family, pupil in pupils[:24]:
        openings = call("makeups/offered", family_id=family)
        joined = next(it for it in openings if it["span"] == {"start": 720, "end": 840})
        call("makeups/book", pupil_id=pupil, date=joined["date"], start="12:00", minutes=120)
    check_totals()
    fill_waiting_list(pupils)
    change_makeups(pupils)


def fill_waiting_list(pupils):
    """Half get an offer. Nothing fits the others, so each change searches the whole year for them."""
    for number, (family, pupil) in enumerate(pupils):
        call("minutes/adjust", family_id=family, minutes=150, reason="Owed")
        request = {"weekdays": DAYS, "earliest_start": "09:00", "latest_finish": "21:00"}
        call("waiting/join", pupil_id=pupil, request=request | {"minutes": 150 if number % 2 else 30})
    check_offers(48)

    # This makes an opening of 150 minutes, for the first of those who want one.
    call("lessons/release", seen=late_in_the_year(pupils[24][0]), accepts_nothing=False)
    check_offers(49)
    call("waiting/decline", seen=call("waiting/of_family", family_id=pupils[1][0])["offer"]["offer"])
    assert call("waiting/list")[3]["offer"]["offer"]["span"] == {"start": 720, "end": 870}
    call("lessons/reclaim", seen=late_in_the_year(pupils[24][0]))
    call("waiting/accept", seen=call("waiting/list")[0]["offer"]["offer"])
    check_offers(47)


def change_makeups(pupils):
    """Each goes to the last long opening of the year that its family could book."""
    for family, _ in pupils[1:24]:
        [makeup] = makeups_of(family)
        openings = call("makeups/alternatives", seen=makeup)
        last = [it for it in openings if it["span"] == {"start": 720, "end": 840}][-1]
        call("makeups/change", seen=makeup, date=last["date"], start="12:00", minutes=120)
        assert [it["date"] for it in makeups_of(family)] == [last["date"]] != [makeup["date"]]
    check_offers(47)


def makeups_of(family):
    lessons = [listed["lesson"] for listed in call("lessons/upcoming", family_id=family)]
    return [lesson for lesson in lessons if lesson["kind"] == "makeup"]


def late_in_the_year(family):
    return call("lessons/upcoming", family_id=family)[48]["lesson"]


def check_offers(count):
    offers = [place["offer"]["offer"] for place in call("waiting/list") if place.get("offer")]
    assert len({(offer["date"], offer["span"]["start"]) for offer in offers}) == len(offers) == count


def check_totals(given=0, accepted=0):
    families = call("families/list")
    assert sum(family["owed"] for family in families) == 24 * 13 * 30 + given
    assert sum(family["booked"] for family in families) == 24 * 120 + accepted
    week = call("week/around", date=str(datetime.date.today() + datetime.timedelta(days=300)))
    assert sum(len(day["appointments"]) for day in week["days"]) == 96


def take_the_year_off():
    check_totals(given=96 * 150, accepted=30)
    check_offers(47)
    for family in call("families/list"):
        for listed in call("lessons/upcoming", family_id=family["id"]):
            if listed["lesson"]["kind"] == "makeup":
                call("cancellations/give_back", seen=listed["lesson"])

    away = call("studio/periods")[0]["period"] | {"kind": "time_off"}
    question = call("studio/add_period", is_refused=True, dates=away)
    assert question["message"] == "This would remove 312 released or canceled lessons, which earned 9,360 minutes."
    call("studio/add_period", ticked=question["code"], dates=away)
    assert sum(family["owed"] for family in call("families/list")) == 96 * 150
    check_offers(0)


def close_and_reopen():
    """Every parent's mail is held up, since nothing listens at the relay's address."""
    for number, family in enumerate(call("families/list")):
        call("parents/invite", family_id=family["id"], name="Parent", email=f"parent{number}@example.com")
    away = next(it for it in call("studio/periods") if it["period"]["kind"] == "time_off")
    call("studio/remove_period", seen=away)

    first = datetime.date.fromisoformat(away["period"]["first"])
    days = [first + datetime.timedelta(days=n) for n in range(52 * 7)]
    for day in days:
        if day.weekday() < 6:
            call("cancellations/cancel_day", date=str(day))
    question = call("studio/add_period", is_refused=True, dates=away["period"])
    call("studio/add_period", ticked=question["code"], dates=away["period"])
    assert sum(family["owed"] for family in call("families/list")) == 96 * 150

    week = call("week/around", date=str(days[7]))["days"]
    assert [len(day["closed"]) for day in week] == [1] * 6 + [0]
    call("cancellations/reopen", seen=week[0]["closed"][0])
    call("studio/remove_period", seen=next(it for it in call("studio/periods") if it["period"]["kind"] == "time_off"))
    assert sum(family["owed"] for family in call("families/list")) == 96 * 150 + (96 * 52 - 16) * 30
    assert call("week/untold") == []


with tempfile.TemporaryDirectory() as scratch:
    with_server(f"{scratch}/data", fill_studio)
    with_server(f"{scratch}/data", take_the_year_off)
    with_server(f"{scratch}/data", close_and_reopen, **NO_RELAY)

for name, seconds in slowest.items():
    print(f"{seconds * 1000:6.0f} ms  {name}")
everyday = ["lessons/release", "waiting/accept", "makeups/book", "makeups/alternatives", "makeups/change"]
assert max(slowest[name] for name in everyday) < 1
