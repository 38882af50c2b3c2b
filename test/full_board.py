#!/usr/bin/env python3
# Starts the built server with 150 owners of ten 200-volume works, and fails if the queries of any
# screen take over 200 ms in all. It goes by the best of five tries, since other tests run beside it.
import http.client, json, os, random, re, subprocess, time, uuid
from concurrent.futures import ThreadPoolExecutor

OWNERS, WORKS, VOLUMES, LIMIT_MS = 150, 10, 200, 200
PORT, PASSWORD = int(os.environ["PORT"]), "a-password"
ALL = list(range(1, VOLUMES + 1))


class Member:
    cookie = ""

    def call(self, export, **arguments):
        connection = http.client.HTTPConnection("127.0.0.1", PORT, timeout=60)
        connection.request("POST", f"/_calls/{export}", json.dumps(arguments), {
            "content-type": "application/json",
            "idempotency-key": uuid.uuid4().hex,
            "cookie": self.cookie,
        })
        reply = connection.getresponse()
        body = reply.read()
        connection.close()
        assert reply.status == 200, (export, reply.status, body)
        self.cookie = reply.getheader("set-cookie", self.cookie).split(";")[0]
        return json.loads(body)


def logged(pattern):
    for _ in range(600):
        with open("server.log") as log:
            if found := re.search(pattern, log.read()):
                return found
        time.sleep(0.1)
    raise SystemExit(f"the server never logged {pattern}")


def address(number):
    return f"owner{number}@example.com"


# Each is invited, so that this works when joining is closed.
def take_up_invitation(number):
    member = Member()
    code = logged(rf'(?s)to "{address(number)}": .*?/reset#([^\s"]+)')[1]
    member.call("reset/set_password", code=code, password=PASSWORD)
    member.call("account/sign_in", email=address(number), password=PASSWORD)
    return member


# Owner 0 is the one whose screens are timed.
def shelf(work, owner):
    drawn = random.Random(work * OWNERS + owner)
    if work == 0:  # Everyone is a partial match, with half of the others as finishers.
        return [1] if owner == 0 else ALL[1:100] if owner % 2 else ALL[100:]
    if work == 1:  # The longest shelves on which everyone is a partial match.
        return ALL[:-2] if owner == 0 else ALL[1:-1]
    if work == 2:  # The most gaps.
        return [owner + 1]
    return sorted(drawn.sample(ALL, [100, 150, 180, 190, 195, 198, 199][work - 3]))


def fill_board():
    admin = Member()
    admin.call("account/sign_in", email="admin@example.com", password=PASSWORD)
    works = [
        admin.call("catalog/add", typed={"title": f"Work {n}", "language": "Latin", "volume_count": VOLUMES})
        for n in range(WORKS)
    ]

    def list_volumes(owner):
        for n, work in enumerate(works):
            blank = {"volumes": [], "place": "", "condition": ""}
            listing = {"volumes": shelf(n, owner), "place": "p" * 80, "condition": "c" * 500}
            members[owner].call("shelves/save", work_id=work, change={"was": blank, "now": listing})

    for number in range(OWNERS):
        admin.call("people/invite", name=f"{number} ".ljust(100, "é"), email=address(number), role="scholar")

    with ThreadPoolExecutor(2) as pool:
        members = list(pool.map(take_up_invitation, range(OWNERS)))
        list(pool.map(list_volumes, range(OWNERS)))
    return members[0], works


def invite(member, work, owner):
    pairing = {
        "work_id": work,
        "citation": {"title": "Work 0", "edition": ""},
        "volume_count": VOLUMES,
        "own": member.call("shelves/listing_for", work_id=work),
        "partner_id": owner["id"],
        "theirs": owner["listing"],
    }
    return member.call("invitations/send", seen=pairing, seat="namer", currency="eur")


def time_screen(member, name, queries):
    shell = [("account/my_name", {}), ("account/is_librarian", {}), ("settlements/mine", {})]
    tries = []
    for _ in range(5):
        start = time.perf_counter()
        for export, arguments in shell + queries:
            member.call(export, **arguments)
        tries.append((time.perf_counter() - start) * 1000)
    print(f"{name}: {min(tries):.0f} ms")
    assert min(tries) <= LIMIT_MS, f"{name} is too slow"


def check():
    logged("ready")
    member, works = fill_board()
    partial = member.call("board/partial_matches", work_id=works[0])
    assert len(partial) == OWNERS - 1 and {it["finishers"]["more"] for it in partial} == {71, 72}
    sent = [invite(member, works[0], it["owner"]) for it in partial[:20]]

    time_screen(member, "the first screen", [("shelves/mine", {})])
    time_screen(member, "the catalog", [("catalog/list", {})])
    time_screen(member, "a settlement", [("settlements/one", {"id": sent[0]}), ("messages/list", {"id": sent[0]})])
    for n, work in enumerate(works):
        by_work = ["shelves/listing_for", "board/other_owners", "board/partial_matches"]
        queries = [("catalog/one", {"id": work}), ("account/wants_complete_sets_only", {})]
        time_screen(member, f"work {n}", queries + [(export, {"work_id": work}) for export in by_work])


settings = {
    "ADMIN_EMAIL": "admin@example.com",
    "ADMIN_PASSWORD": PASSWORD,
    "SMTP": "log",
    "MAIL_FROM": "app@example.com",
    "SITE_URL": f"http://127.0.0.1:{PORT}",
}
with open("server.log", "w") as log:
    server = subprocess.Popen([os.environ["PROGRAM"]], env=os.environ | settings, stdout=log, stderr=log)
try:
    check()
finally:
    server.terminate()
    server.wait()
