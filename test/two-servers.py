#!/usr/bin/env python3
# Runs two copies of the built program on one database, with the largest input and with a crowd.
# Each check has subscribers of its own, so any of them can be run alone.
import http.client, json, os, socket, subprocess, time, uuid
from concurrent.futures import ThreadPoolExecutor

PASSWORD = "a long secret for root"
MAX_UNITS = 10**14
MAX_LIVE_BUCKETS = 1000
PORTS = [int(os.environ["PORT"]), int(os.environ["PORT"]) + 1]


def start(port, timeout_seconds):
    settings = dict(PORT=str(port), ADMIN_NAME="root", ADMIN_PASSWORD=PASSWORD,
                    SESSION_TIMEOUT_SECONDS=str(timeout_seconds))
    with open(f"{port}.log", "a") as log:
        return subprocess.Popen([os.environ["PROGRAM"]], env={**os.environ, **settings}, stderr=log)


def wait_until(is_done):
    deadline = time.time() + 120
    while not is_done():
        assert time.time() < deadline, "it didn't happen in time"
        time.sleep(0.1)


def is_listening(port):
    with socket.socket() as probe:
        return probe.connect_ex(("127.0.0.1", port)) == 0


def send(token, method, path, body=None, server=0):
    headers = {"content-type": "application/json", "idempotency-key": str(uuid.uuid4())}
    if token:
        headers["authorization"] = f"Bearer {token}"
    connection = http.client.HTTPConnection("127.0.0.1", PORTS[server % 2], timeout=60)
    connection.request(method, path, None if body is None else json.dumps(body), headers)
    reply = connection.getresponse()
    return reply.status, json.loads(reply.read() or "null")


def call(*request, **options):
    status, body = send(*request, **options)
    assert 200 <= status < 300, (request[1:], status, body)
    return body


def subscribe(root, subscriber):
    call(root, "PUT", f"/subscribers/{subscriber}", {"plan": "uncapped"})


def purchase(size):
    return {"size": size, "expires_at": "2999-01-01T00:00:00Z"}


def balance(root, subscriber):
    shown = call(root, "GET", f"/subscribers/{subscriber}/balance")
    return shown["reserved"], shown["consumed"], shown["available"]


def insert_buckets(subscriber, count, size, is_retired=False):
    # This is much quicker than loading them one at a time.
    subprocess.run(["psql", os.environ["DATABASE_URL"], "-qc", f"""
        with loaded as (
          insert into bucket (subscriber_id, size, reserved, consumed, expires_at, is_retired)
          select '{subscriber}', {size}, 0, 0, '2999-01-01', {is_retired}
          from generate_series(1, {count}) returning *)
        insert into history (subscriber_id, kind, at, units, bucket_id)
        select subscriber_id, 'purchase', loaded_at, size, id from loaded"""], check=True)


def largest_slice_spans_the_most_buckets(root, key):
    subscribe(root, 1)
    size = MAX_UNITS // MAX_LIVE_BUCKETS
    for _ in range(MAX_LIVE_BUCKETS):
        call(root, "POST", "/subscribers/1/buckets", purchase(size))
    status, refusal = send(root, "POST", "/subscribers/1/buckets", purchase(size))
    assert (status, refusal["code"]) == (409, "too_many_buckets")

    session = call(key, "POST", "/sessions", {"subscriber": "1", "requested": MAX_UNITS})
    assert session["granted"] == MAX_UNITS
    path = f"/sessions/{session['id']}"
    call(key, "POST", f"{path}/reports", {"used": MAX_UNITS - 2 * size})
    call(key, "POST", f"{path}/end", {"used": MAX_UNITS - 5})
    assert len(call(root, "GET", path)["reservations"]) == MAX_LIVE_BUCKETS
    assert balance(root, 1) == (0, MAX_UNITS - 5, 5)

    # Buckets that are used up don't count toward the limit.
    call(root, "POST", "/subscribers/1/buckets", purchase(size))


def largest_overshoot_spans_the_most_buckets(root, key):
    subscribe(root, 4)
    size = MAX_UNITS // MAX_LIVE_BUCKETS - 1
    for _ in range(MAX_LIVE_BUCKETS):
        call(root, "POST", "/subscribers/4/buckets", purchase(size))

    path = f"/sessions/{call(key, 'POST', '/sessions', {'subscriber': '4', 'requested': 1})['id']}"
    assert call(key, "POST", f"{path}/reports", {"used": MAX_UNITS})["overrun"] == MAX_LIVE_BUCKETS
    extras = [row["extra"] for row in call(root, "GET", path)["reservations"]]
    assert extras == [size - 1] + [size] * (MAX_LIVE_BUCKETS - 1)
    assert balance(root, 4) == (0, MAX_UNITS - MAX_LIVE_BUCKETS, 0)


def largest_credit_refills_the_most_buckets(root, key):
    subscribe(root, 7)
    insert_buckets(7, MAX_LIVE_BUCKETS, MAX_UNITS // MAX_LIVE_BUCKETS - 1)
    session = call(key, "POST", "/sessions", {"subscriber": "7", "requested": 1})
    call(key, "POST", f"/sessions/{session['id']}/reports", {"used": MAX_UNITS})

    # The session has used up all of those buckets, and this purchase retires them.
    spare = call(root, "POST", "/subscribers/7/buckets", purchase(1))["id"]
    path = f"/sessions/{session['id']}/credits"
    credit = {"units": MAX_UNITS - MAX_LIVE_BUCKETS, "reason": "\U0001f600" * 500}
    status, refusal = send(root, "POST", path, credit)
    assert (status, refusal["code"]) == (409, "too_many_buckets")

    call(root, "POST", f"/subscribers/7/buckets/{spare}/withdrawal", {"reason": "in the way"})
    call(root, "POST", path, credit)
    assert balance(root, 7) == (0, 0, credit["units"])

    kinds, after = [], ""
    while after is not None:
        page = call(root, "GET", f"/subscribers/7/history?after={after}")
        kinds += [entry["kind"] for entry in page["items"]]
        after = page.get("next")
    assert kinds == ["credit", "withdrawal"] + ["purchase"] * (MAX_LIVE_BUCKETS + 1)


def correction_keeps_to_the_most_buckets(root, key):
    def correct(bucket, size):
        correction = {"size": size, "reason": "\U0001f600" * 500}
        return send(root, "POST", f"/subscribers/5/buckets/{bucket}/correction", correction)

    subscribe(root, 5)
    used_up = call(root, "POST", "/subscribers/5/buckets", purchase(100))["id"]
    session = call(key, "POST", "/sessions", {"subscriber": "5", "requested": 100})
    call(key, "POST", f"/sessions/{session['id']}/end", {"used": 100})
    for _ in range(MAX_LIVE_BUCKETS):
        other = call(root, "POST", "/subscribers/5/buckets", purchase(10))["id"]

    status, refusal = correct(used_up, 200)
    assert (status, refusal["code"]) == (409, "too_many_buckets")
    assert correct(used_up, 100)[0] == 201
    assert correct(other, 20)[0] == 201
    assert balance(root, 5) == (0, 100, 10_010)

    call(root, "POST", f"/subscribers/5/buckets/{other}/withdrawal", {"reason": "in the way"})
    assert correct(used_up, MAX_UNITS)[0] == 201
    assert balance(root, 5) == (0, 100, MAX_UNITS - 100 + 9_990)


def slice_spans_buckets_that_came_back(root, key):
    # These are as they'd be left by a clock that kept running ahead, and was then put right.
    count = 5 * MAX_LIVE_BUCKETS
    subscribe(root, 6)
    insert_buckets(6, count, 10, is_retired=True)

    session = call(key, "POST", "/sessions", {"subscriber": "6", "requested": MAX_UNITS})
    assert session["granted"] == 10 * count
    call(key, "POST", f"/sessions/{session['id']}/end", {"used": 10 * count - 5})
    assert balance(root, 6) == (0, 10 * count - 5, 5)


def at_once(count, attempt):
    with ThreadPoolExecutor(count) as pool:
        return sorted((status, body.get("code")) for status, body in pool.map(attempt, range(count)))


def charge_is_credited_once(root, key):
    staff = []
    for name in ["bill", "bea"]:
        call(root, "POST", "/staff", {"name": name, "password": PASSWORD, "role": "billing"})
        staff.append(call(None, "POST", "/login", {"name": name, "password": PASSWORD})["token"])

    for subscriber in range(100, 120):
        subscribe(root, subscriber)
        call(root, "POST", f"/subscribers/{subscriber}/buckets", purchase(100))
        session = call(key, "POST", "/sessions", {"subscriber": str(subscriber), "requested": 100})
        path = f"/sessions/{session['id']}"
        call(key, "POST", f"{path}/end", {"used": 100})
        credit = {"units": 60, "reason": "a wrong report"}
        replies = at_once(2, lambda n: send(staff[n], "POST", f"{path}/credits", credit, n))
        assert replies == [(201, None), (409, "too_much_credit")], replies
        assert balance(root, subscriber) == (0, 40, 60)


def correction_races_a_grant(root, key):
    for subscriber in range(300, 320):
        subscribe(root, subscriber)
        bucket = call(root, "POST", f"/subscribers/{subscriber}/buckets", purchase(1000))["id"]
        requests = [
            (root, "POST", f"/subscribers/{subscriber}/buckets/{bucket}/correction",
             {"size": 100, "reason": "a typo"}),
            (key, "POST", "/sessions", {"subscriber": str(subscriber), "requested": 300}),
        ]
        outcome = at_once(2, lambda n: send(*requests[n], n)), balance(root, subscriber)
        assert outcome in [([(201, None), (201, None)], (100, 0, 0)),
                           ([(201, None), (409, "size_too_small")], (300, 0, 700))], outcome


def payment_is_loaded_once(root, key):
    for subscriber in range(10):
        subscribe(root, 200 + subscriber)
    for number in range(20):
        paid = {**purchase(100), "reference": f"pay-{number}"}
        replies = at_once(10, lambda n: send(root, "POST", f"/subscribers/{200 + n}/buckets", paid, n))
        assert replies == [(201, None)] + [(409, "duplicate_reference")] * 9, replies


def crowd_uses_exactly_the_balance(root, key):
    subscribe(root, 2)
    for size in [300, 500, 201]:
        call(root, "POST", "/subscribers/2/buckets", purchase(size))

    def browse(worker):
        used = 0
        while True:
            status, session = send(key, "POST", "/sessions", {"subscriber": "2", "requested": 7}, worker)
            if status == 402:
                return used
            assert status == 201 and 1 <= session["granted"] <= 7, (status, session)
            total = min(session["granted"], 4)
            call(key, "POST", f"/sessions/{session['id']}/reports", {"used": 1}, server=worker + 1)
            call(key, "POST", f"/sessions/{session['id']}/end", {"used": total}, server=worker)
            used += total

    with ThreadPoolExecutor(16) as pool:
        assert sum(pool.map(browse, range(16))) == 1001
    assert balance(root, 2) == (0, 1001, 0)


def silent_sessions_are_all_refunded(root, key):
    subscribe(root, 3)
    call(root, "POST", "/subscribers/3/buckets", purchase(1000))
    opening = {"subscriber": "3", "requested": 5}
    with ThreadPoolExecutor(8) as pool:
        list(pool.map(lambda n: call(key, "POST", "/sessions", opening, server=n), range(200)))
    wait_until(lambda: balance(root, 3) == (0, 0, 1000))
    assert call(root, "GET", "/sessions?subscriber=3&state=open")["items"] == []


def run_servers(timeout_seconds, checks):
    servers = [start(port, timeout_seconds) for port in PORTS]
    try:
        wait_until(lambda: all(map(is_listening, PORTS)))
        root = call(None, "POST", "/login", {"name": "root", "password": PASSWORD})["token"]
        call(root, "PUT", "/plans/uncapped", {"slice_cap": MAX_UNITS})
        gateway = call(root, "POST", "/gateways", {"name": str(uuid.uuid4())})["id"]
        key = call(root, "POST", f"/gateways/{gateway}/keys", {"label": "test", "password": PASSWORD})
        for check in checks:
            began = time.time()
            check(root, key["key"])
            print(f"{check.__name__}: {time.time() - began:.1f} s")
    finally:
        for server in servers:
            server.terminate()
        for server in servers:
            server.wait()


run_servers(300, [largest_slice_spans_the_most_buckets, largest_overshoot_spans_the_most_buckets,
                  largest_credit_refills_the_most_buckets, correction_keeps_to_the_most_buckets,
                  slice_spans_buckets_that_came_back, charge_is_credited_once,
                  correction_races_a_grant, payment_is_loaded_once, crowd_uses_exactly_the_balance])
run_servers(1, [silent_sessions_are_all_refunded])
