# Prepaid Data Quota Slicer

This is an HTTP service for a mobile operator that sells prepaid data. While a subscriber browses, the operator's charging gateway asks the service for data a slice at a time, and reports how much has been used. The service never grants more than the subscriber has paid for. It keeps its data in Postgres, and any number of copies can share one database.

## How it works
Data is counted in whole *units*, which can be bytes or whatever else the operator counts in. Staff load each payment as a *bucket* of units that has a size and an expiry. Each subscriber is also on a *plan*, whose *cap* is the most that one slice can have.

A gateway opens a *session* by asking for a *slice*. The service *reserves* the slice's units from the buckets that expire soonest, and the session then holds them. As the gateway reports usage, those units are *consumed*. When the session ends, or times out because the gateway went quiet, the rest are *refunded* to their buckets. Units that are neither reserved nor consumed, and haven't expired, are *available*. They're also called the unreserved balance.

A gateway may report more than it was granted. The service charges the excess to the available units, and calls those *extra*. If they run out too, the usage that nothing paid for is recorded as the session's *overrun*.

Billing staff have three ways to put a mistake right, and a history says who did what:
- A *credit* gives back units that a session was wrongly charged.
- A *withdrawal* ends a bucket early. The bucket counts as having expired at that moment.
- A *correction* changes a bucket's size.

A bucket is *live* while a session holds units in it, or it has some available.

## Run a first session
You need Stet, Postgres 14 or later, curl 7.82 or later, openssl and python3. Run these commands in one shell, from the top of the project. The first ones build the server and start it on a new, empty development database, so leave `DATABASE_URL` unset.

    stet build
    export ADMIN_NAME=root ADMIN_PASSWORD=$(openssl rand -hex 16)
    DATA=$(mktemp -d) kit/bin/with-database tmp/main &
    curl -s --retry 30 --retry-delay 1 --retry-connrefused 127.0.0.1:8080/healthz

These two functions shorten the rest. `call` sends a request with a token, and `field` picks one field from a reply.

    call() { curl -s -w '\n' -H "Authorization: Bearer $1" -H "Idempotency-Key: $(openssl rand -hex 16)" -X "$2" "127.0.0.1:8080$3" ${4:+--json "$4"}; }
    field() { python3 -c "import json, sys; print(json.load(sys.stdin)['$1'])"; }

Log in as the admin, give a subscriber 2,000 units on a plan with a cap of 500, and issue a key to a gateway.

    staff=$(curl -s 127.0.0.1:8080/login --json "{\"name\": \"root\", \"password\": \"$ADMIN_PASSWORD\"}" | field token)
    call $staff PUT /plans/basic '{"slice_cap": 500}'
    call $staff PUT /subscribers/447700900001 '{"plan": "basic"}'
    call $staff POST /subscribers/447700900001/buckets '{"size": 2000, "expires_at": "2099-01-01T00:00:00Z"}'
    call $staff POST /gateways '{"name": "pgw-1"}'
    key=$(call $staff POST /gateways/1/keys "{\"label\": \"first\", \"password\": \"$ADMIN_PASSWORD\"}" | field key)

Now act as the gateway. It asks for 800 units, and is granted the cap of 500. Each report gives the total so far, so the session uses 420 in all, and 80 are refunded.

    call $key POST /sessions '{"subscriber": "447700900001", "requested": 800}'
    call $key POST /sessions/1/reports '{"used": 300}'
    call $key POST /sessions/1/end '{"used": 420}'

As staff, find the session and see that 1,580 units are available. Then credit 20 of those that were charged, see the credit and the purchase in the history, and stop the server.

    call $staff GET '/sessions?subscriber=447700900001&state=ended'
    call $staff GET /subscribers/447700900001/balance
    call $staff POST /sessions/1/credits '{"units": 20, "reason": "Counted twice"}'
    call $staff GET /subscribers/447700900001/history
    kill $!

## Settings
The server reads these environment variables, and prints `ready` once it's listening.

| Setting | Meaning |
|-|-|
| `DATABASE_URL` | This names the Postgres database. The server creates or upgrades its tables as it starts. |
| `ADMIN_NAME`, `ADMIN_PASSWORD` | This admin is added the first time that the name is used. To replace one who has left or lost their password, start with a new name, and have them disable the old. |
| `SESSION_TIMEOUT_SECONDS` | This is how long a session may be silent, from a second to a year. It's 300 if unset. |
| `HOST`, `PORT`, `HOSTS` | These say where it listens (127.0.0.1:8080 if unset), and which names it answers to. |

## Routes
Callers send a bearer token, which is a gateway's key or what `POST /login` gave for a `name` and `password`. A route marked † needs an `Idempotency-Key` header, which is explained under [Retries](#retries). An error is `{"error", "code"}`, where the code may be missing, and a bad input's usually has its `field`. A list with `items` is paged by `limit` and `after`, which takes the last page's `next`. NOTES.md has the finer rules.

| A gateway calls | With | To |
|-|-|-|
| `POST /sessions` † | `subscriber`, `requested` | Open a session with its first slice |
| `POST /sessions/:id/slices` † | `requested` | Add a slice to what it holds |
| `POST /sessions/:id/reports` | `used` | Report the session's **total** usage so far |
| `POST /sessions/:id/end` | `used` | Report the final total, and refund the rest |
| `GET /gateways/me` | | Try its key |

The first four reply with the session's `id`, `state`, `reserved`, `used` and `overrun`, the slice that was `granted`, if any, and while it's open, the time to `report_by`. They refuse with 402 `no_balance`, 404 `unknown_subscriber`, 409 `session_closed`, 409 `report_due` or 409 `usage_went_back`. After an outage, a late report is accepted if its session hasn't been closed yet.

Each staff role can also do what the ones above it in this table can.

| Role | Route | With |
|-|-|-|
| support | `GET /sessions` | Any of `subscriber`, `state` (`open`, `ended` or `timed_out`), and the dates `from` and `to`. A blank or unknown one gets 400 |
| | `GET /sessions/:id`, with each bucket's `granted`, `extra`, `reserved`, `consumed`, `refunded` and `credited` | |
| | `GET /subscribers/:id`, and its `/balance`, `/buckets` and `/history` | |
| | `GET /plans`, `GET /gateways`, `POST /logout` | |
| | `POST /password` | `old_password`, `new_password` |
| billing | `PUT /plans/:name` | `slice_cap` |
| | `PUT /subscribers/:id` | `plan` |
| | `POST /subscribers/:id/buckets` † | `size`, `expires_at`, and optionally the payment's `reference` |
| | `POST /subscribers/:id/buckets/:bucket_id/withdrawal` † | `reason` |
| | `POST /subscribers/:id/buckets/:bucket_id/correction` † | `size`, `reason` |
| | `POST /sessions/:id/credits` † | `units`, `reason`, and an `expires_at` that they'll all last until, which is optional unless some have expired |
| admin | `POST /staff` | `name`, `password`, `role` |
| | `GET /staff`, `POST /staff/:id/disable` | |
| | `POST /gateways` | `name` |
| | `POST /gateways/:id/keys` | `label`, the admin's own `password`, and optionally the id of a key that it `replaces` |
| | `GET /gateways/:id/keys`, `DELETE /gateways/:id/keys/:key_id` | |

A credit, a withdrawal or a correction replies 201 with its entry in the history. A purchase refuses with 400 `past_expiry`, 409 `too_many_buckets` or 409 `duplicate_reference`, and a withdrawal with 409 `bucket_closed`. A credit refuses with 400 `past_expiry`, 409 `too_much_credit`, 409 `expiry_needed` or 409 `too_many_buckets`. A correction refuses with 409 `bucket_closed`, 409 `too_many_buckets`, or 409 `size_too_small` if the bucket has more units reserved and consumed than the new size.

Anyone may call `GET /healthz`. It doesn't look at the database, so it says 200 even while that's down.

## Retries
A caller that loses a reply sends the same request again, under the same `Idempotency-Key`. For a day, that repeat changes nothing and gets the first reply.

- **A grant is never repeated to a closed session.** Once the session has closed, a repeated opening or slice gets `session_closed`. Until then it gets its first reply, even if those units have since been withdrawn. A repeated report or end gets its first reply either way, but an end that's sent again without its key gets `session_closed`.
- **A refusal isn't kept.** Its repeat is judged afresh, and may be accepted.
- **Idempotency keys belong to one gateway or one staff member.** All of a gateway's API keys share them, however they were issued. But a colleague's retry of a credit is a second credit. A purchase that's sent again by a colleague, or after a day, is loaded twice unless it has a `reference`.
- **A call that carries a password or ends a login keeps no reply.** A repeated hire or key issue gets 409 `already_done`, and a repeated logout or password change gets 401.

## What's proved, and what's only tested
The main rules are proved for every input. No change overdraws a bucket. No grant is larger than the request, the cap or the unreserved balance. A refund goes back to its own buckets, and a closed session refuses every report and slice. The proofs are about what a change does to a subscriber's buckets and to one session, once those have been read from the database. Reading the right rows, saving the result, retries, when a timeout fires and who may call what are only tested. The rest of this section has the details, and these commands check it all:

    stet prove --thorough
    stet test --thorough --scripts

A bucket that isn't live can be *retired*. It's still listed, but grants no longer read it, unless a credit, a correction or setting the clock back makes it live again.

### Proved of a grant, a report, an end or a timeout
The claims are in src/quota.stet and src/meter.stet, and on `keep_rules` in src/ledger/sessions.stet.
- After any of them, the units reserved and consumed in unexpired buckets are within those purchased in them, and no bucket is below zero or above its size. Units that a session still holds in an expired bucket are outside that sum.
- A grant is exactly the least of the request, the cap and the unreserved balance. It only adds to what the session holds in each bucket.
- A grant is refused only if the session is closed, the session holds expired units, or the unreserved balance is 0. The reason given is the first of those, and nothing changes.
- A grant takes nothing from an expired bucket, or from one while another that expires sooner has units left. Of two that expire together, the one with the lower id goes first.
- A report or an end charges just the usage that's new since the last, so a repeat charges nothing. It takes the units that the session holds first, and then the unreserved ones in unexpired buckets, which it counts as `extra`. Each kind is taken in the order of grants: soonest expiry, then lowest id. What other sessions hold is left alone.
- A session's charges and its `overrun` add up to what it reported. The overrun never shrinks, and grows only in a change that leaves the session holding nothing and the subscriber with nothing available.
- An end or a timeout gives back exactly the session's unused units, each to its own bucket, and leaves other sessions' units alone.
- After an accepted grant, report, end or timeout, the session holds no expired units.
- Whatever the clock says, nothing is granted from a withdrawn bucket or charged to it as extra. Units that a session already held there can still pay for its next report.
- No grant, report, end or timeout changes what has been credited.
- A closed session refuses every report and slice.
- `report_by` is worked out as the earliest of the session's timeout and the expiries of the units that it holds.

### Proved of a purchase
The claims are on `add_purchase` in src/staff_changes.stet.
- It adds one unused bucket of the given size and expiry, and leaves the others as they were. Apart from a duplicate reference, which the database catches, it's refused only if that expiry has passed, the subscriber has 1,000 live buckets or more, or the new bucket's id is taken.

### Proved of a credit
The claims are in src/credits.stet.
- It credits exactly its units, and the unreserved balance rises by exactly that much. A session is never credited more for a bucket than it was charged there, and nothing for one that was withdrawn.
- It undoes the charges with the latest expiry first, and of two that expire together, the one with the higher id.
- Units go back to their bucket if it's unexpired, and doesn't expire before the credit's expiry, if it has one. The rest become one unused bucket with that expiry, so none of them goes in a bucket that expires sooner. Nothing else changes in any bucket, or in the session's rows for them, and no bucket goes below zero or above its size.
- It's refused only for an expiry that has passed, more units than can be credited, a missing expiry that's needed, or more than 1,000 live buckets afterward, and the reason given is the first of those.

### Proved of a withdrawal
The claims are on `withdraw_bucket` in src/staff_changes.stet.
- It's accepted exactly if the bucket is one of the subscriber's and is unexpired.
- It sets that bucket's `withdrawn_at` and nothing else. Its `units` are what the unreserved balance lost.

### Proved of a correction
The claims are on `correct_bucket` in src/staff_changes.stet.
- It's accepted exactly if the bucket is one of the subscriber's and is unexpired, the new size covers its reserved and consumed units, and at most 1,000 buckets are live afterward.
- It sets that bucket's size and nothing else, and overdraws no bucket. The unreserved balance moves by exactly the difference between the sizes.

### Proved of the steps around a change
The claims are in src/main.stet and src/ledger/staff.stet, and on `grant` in src/charging.stet.
- Every change to a subscriber's units asks for their lock before it reads the clock. For a credit, it's only tested that the lock is the right subscriber's.
- A grant, a purchase, a credit, a withdrawal or a correction judges expiry by that reading of the clock.
- Retired buckets that are live again are looked for under that subscriber's lock, and by that reading of the clock.
- Whenever a purchase, a credit, a withdrawal or a correction retires buckets, it picks exactly those that it has left not live.
- A grant is given the cap that was just looked up for the session's subscriber.
- An accepted purchase, credit, withdrawal or correction asks for exactly one entry in the history, with its own kind, units, bucket and time. A correction's also has the size before.

The proofs stop at SQL and HTTP. They don't know what a statement does, or what a request or a reply holds. So it's only tested that a report, an end or a timeout makes the right change, with the total that the gateway sent and the current time. A bucket can also expire, or a session close, in the moment between the check and the gateway getting its reply.

### Checked as it runs
Every change to a session, and every credit, checks that the rows that it read agree with each other, which the proofs rely on. If they don't, the call gets 500.

The database checks these rules at each commit, and src/tables_today.sql shows where.
- A bucket stays within its size, and a retired one has nothing reserved.
- A bucket's reserved units equal what all sessions hold in it, and its consumed units equal what they were charged to it, less what credits put back. A trigger keeps that second total in the table `bucket_charge`, and the check trusts that nothing else writes there.
- A session's charges and overrun add up to its `used`, and a closed session holds nothing. Its `extra` and its `credited` in a bucket are each within what it was charged there.
- A withdrawn bucket stays withdrawn, gives nothing beyond what sessions hold in it, and gets no consumed units back.
- No two buckets that haven't been withdrawn have the same reference.
- A new bucket has exactly one entry in the history that made it, and at most one that withdrew it. When a credit is entered, its session's entries add up to what its rows were credited. No entry is changed or deleted.

### Only tested
No proof covers any of the following.
- That the lock keeps other changes out, that the cap is read under it, and the statements that find the cap and the time.
- Reading, saving and retiring rows. That includes that a refusal saves nothing, that a correction leaves sessions alone, and that a credit, a withdrawal or a correction finds the retired buckets that it needs.
- That every change finds the buckets that are live again after the clock is set back, so the balance that staff see can all be granted.
- Which reason is given when a report, an end, a purchase, a withdrawal or a correction is refused.
- That older purchases get lower ids, and so go first in a tie.
- The name, session, reason and reference in a history entry, and the entries for purchases from before there was a history.
- Retries under an idempotency key. That includes that a gateway's keys share them, and that a repeat grants nothing to a closed session.
- When a timeout fires.
- What's said of a bad input, the latest expiry, and the warning about `ADMIN_NAME`.
- The balance that staff see, searches and replies.
- Logins, keys, who may call what, and that a gateway can't tell another's usage or state from its replies. Gateways can infer a subscriber's unreserved balance from their grants, and how many sessions there are from the ids.

The tests include races, calls that wait on the lock while a bucket expires, injected faults, a clock that's set back, a repeat of each signed-in write, an upgrade from older rows, a model that follows each unit of two subscribers through two gateways and through credits, withdrawals, corrections and changes of the clock, and two real servers on one database.

## Limits
- A size, a cap, a request or a session's usage is at most 10^14 units.
- A purchase, a credit or a correction can't leave a subscriber with more than 1,000 live buckets.
- Setting the database's clock back can leave more, which all give their units and all count toward that limit. One call has drawn on 20,000 of them, in about 10 s. One that draws on 40,000 runs out of CPU time and gets 500.

## Upgrading
A start that adds a database check reads the stored rows, and holds up writes meanwhile. That takes about 5 s for a million sessions, so with that many, stop the older build first.

Three kinds of older build need more care. The first two won't start again once the newer one has migrated.
- Always stop a build from before the history first, since it knows nothing of credits and withdrawals.
- A build from before corrections fails to list a history that has one, so stop it before staff make any.
- A build from before `extra` kept a gateway's replies under each API key. They're honored for a day after the upgrade, but only for the key that got them, or for that key's replacement.
