#!/usr/bin/env python3
"""Gives the built server a team with a year of bad nights, and times each screen's query."""
import datetime, http.client, json, os, re, subprocess, time

ENGINEERS, NIGHTS, PASSWORD = 12, 360, "a-long-password"
SLOWEST_SECONDS = 3


class Person:
    def __init__(self):
        self.connection = http.client.HTTPConnection("127.0.0.1", int(os.environ["PORT"]))
        self.headers = {"content-type": "application/json", "origin": os.environ["URL"]}

    def call(self, path, **arguments):
        self.connection.request("POST", "/_calls/" + path, json.dumps(arguments), self.headers)
        reply = self.connection.getresponse()
        body = reply.read()
        assert reply.status < 300, (path, reply.status, body)
        if cookie := reply.getheader("set-cookie"):
            self.headers["cookie"] = cookie.split(";")[0]
        return json.loads(body) if body else None


def signed_in(email):
    person = Person()
    person.call("account/sign_in", email=email, password=PASSWORD)
    return person


def wait_for(pattern, count):
    """Returns what matches the pattern in the server's log, once it's there that many times."""
    for _ in range(600):
        with open("server.log") as log:
            found = re.findall(pattern, log.read())
        if len(found) >= count:
            return found
        time.sleep(0.1)
    raise TimeoutError(pattern)


def add_engineer(manager, number, today):
    email = f"engineer{number}@example.com"
    manager.call("people/invite", name=f"Engineer {number}", email=email, role="engineer")
    code = wait_for(r"/reset#([\w-]+)", number + 1)[-1]
    Person().call("reset/set_password", code=code, password=PASSWORD)
    engineer = signed_in(email)
    for back in range(1, NIGHTS):
        date = str(today - datetime.timedelta(back))
        engineer.call("log/add", details={"date": date, "start": "03:00", "end": "03:20"})

    engineer_id = engineer.call("account/me")["id"]
    tomorrow = str(today + datetime.timedelta(1))
    shift = dict(title="Desk", engineer_id=engineer_id, date=tomorrow, start="09:00", end="17:00")
    manager.call("shifts/add", details=shift, repeat="for_seven_days")
    return engineer_id


def timed(manager, path, **arguments):
    began = time.monotonic()
    result = manager.call(path, **arguments)
    seconds = time.monotonic() - began
    print(f"{path}: {seconds * 1000:.0f} ms")
    assert seconds < SLOWEST_SECONDS
    return result


def check_parts(manager, ids, day):
    """Cuts a day-long shift into as many parts as it has minutes."""
    def listed():
        week = manager.call("rota/week", day=str(day))
        return week["days"][day.weekday()]["shifts"][0]["shift"]

    def clock(minute):
        return f"{minute // 60 % 24:02}:{minute % 60:02}"

    details = dict(title="All day", engineer_id=ids[0], date=str(day), start="00:00", end="00:00")
    manager.call("shifts/add", details=details)
    all_day = {"from": "00:00", "until": "00:00"}
    manager.call("cover/assign", seen=listed(), cover_id=ids[1], times=all_day)
    for minute in range(0, 1440, 2):
        times = {"from": clock(minute), "until": clock(minute + 1)}
        manager.call("cover/assign", seen=listed(), cover_id=ids[2], times=times)

    shift = listed()
    assert len(shift["parts"]) == 1440
    timed(manager, "rota/week", day=str(day))
    timed(manager, "cover/offer", shift_id=shift["id"], times=all_day)
    for end in "23:59", "00:00":
        edited = {**details, "end": end}
        timed(manager, "shifts/update", id=shift["id"], change={"was": details, "now": edited})
        details, shift = edited, listed()
        assert len(shift["parts"]) == 1439
        assert shift["parts"][-1]["span"]["end"] == shift["span"]["end"]

    timed(manager, "cover/remove", seen=shift, start=shift["span"]["start"])
    timed(manager, "cover/assign", seen=listed(), cover_id=ids[1], times=all_day)
    assert len(listed()["parts"]) == 1


def check_screens():
    wait_for("listening", 1)
    today = datetime.datetime.now(datetime.timezone.utc).date()
    manager = signed_in("admin@example.com")
    ids = [add_engineer(manager, number, today) for number in range(ENGINEERS)]

    assert len(timed(manager, "board/show")["rows"]) == ENGINEERS
    old_board = timed(manager, "board/show", morning=str(today - datetime.timedelta(350)))
    assert all(row["summary"]["minutes_worked"] == 20 for row in old_board["rows"])
    assert len(timed(manager, "trends/loads")) == ENGINEERS
    assert len(timed(manager, "log/week", engineer_id=ids[0])["nights"]) == 7
    assert len(timed(manager, "rota/week")["days"]) == 7

    week = manager.call("rota/week", day=str(today + datetime.timedelta(1)))
    shift = next(listed["shift"] for day in week["days"] for listed in day["shifts"])
    all_day = {"from": "09:00", "until": "17:00"}
    offer = timed(manager, "cover/offer", shift_id=shift["id"], times=all_day)
    assert len(offer["candidates"]) == ENGINEERS - 1

    # Nobody is resting, since the last pages were early yesterday.
    rule = manager.call("rest_rule/current")
    change = {"was": rule, "now": {**rule, "zone": "Atlantic/Cape_Verde"}}
    moved = timed(manager, "rest_rule/to_confirm", change=change)
    assert moved["count"] == 7 * ENGINEERS
    assert timed(manager, "rest_rule/update", change=change, confirmed=moved) == change["now"]

    check_parts(manager, ids, today + datetime.timedelta(20))


settings = {"ADMIN_EMAIL": "admin@example.com", "ADMIN_PASSWORD": PASSWORD, "SMTP": "log"}
with open("server.log", "w") as output:
    server = subprocess.Popen(
        [os.environ["PROGRAM"]], env={**os.environ, **settings}, stdout=output, stderr=output
    )
try:
    check_screens()
finally:
    server.terminate()
    server.wait()
