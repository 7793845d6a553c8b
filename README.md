# Prepaid Data Quota Slicer

An HTTP service on Postgres that grants prepaid data to mobile sessions in slices. Staff load each subscriber's balance as buckets that expire. A charging gateway reserves slices from them and reports usage. Usage beyond its slices is charged to the balance, and what's unused goes back when the session ends or goes quiet. Billing staff settle a dispute by crediting a wrong charge, or by withdrawing a mistaken top-up or correcting its size, and a history says who did what. Any number of copies can share one database. NOTES.md has the finer rules.

## Running it
It needs Postgres 14 or later. Build it with `stet build`, and then:

    export ADMIN_NAME=root ADMIN_PASSWORD=$(openssl rand -hex 16)
    kit/bin/with-database tmp/main &    # uses a development database, unless DATABASE_URL is set

| Setting | Meaning |
|-|-|
| `DATABASE_URL` | The Postgres to use. The server creates its tables as it starts |
| `ADMIN_NAME`, `ADMIN_PASSWORD` | An admin, who's added the first time that the name is used. To replace one who has left or lost their password, start with a new name, and have them disable the old |
| `SESSION_TIMEOUT_SECONDS` | How long a session may be silent, from a second to a year. It's 300 if unset |
| `HOST`, `PORT`, `HOSTS` | Where it listens (127.0.0.1:8080 if unset), and the names that it answers to |

A start that adds a database check reads the stored rows, and holds up writes meanwhile. That takes about 5 s for a million sessions, so with that many, stop the older build first. Always stop it first if it's from before the history, since it knows nothing of credits and withdrawals. One from before corrections fails to list a history that has one, so stop it before staff make any. Neither will start again once the newer one has migrated. If it's from before `extra`, the replies that it kept are honored for a day after the upgrade.

Setting the database's clock back can leave a subscriber with more than 1,000 live buckets. One call has drawn on 20,000 of them, in about 10 s. One that draws on 40,000 runs out of CPU time and gets 500.

Once it prints `ready`, set up a subscriber and a gateway, and run a session:

    field() { python3 -c "import json, sys; print(json.load(sys.stdin)['$1'])"; }
    call() { curl -s -H "Authorization: Bearer $1" -H "Idempotency-Key: $(openssl rand -hex 16)" -X "$2" "127.0.0.1:8080$3" ${4:+--json "$4"}; }

    staff=$(curl -s 127.0.0.1:8080/login --json "{\"name\": \"root\", \"password\": \"$ADMIN_PASSWORD\"}" | field token)
    call $staff PUT /plans/basic '{"slice_cap": 500}'
    call $staff PUT /subscribers/447700900001 '{"plan": "basic"}'
    call $staff POST /subscribers/447700900001/buckets '{"size": 2000, "expires_at": "2099-01-01T00:00:00Z"}'
    call $staff POST /gateways '{"name": "pgw-1"}'
    key=$(call $staff POST /gateways/1/keys "{\"label\": \"first\", \"password\": \"$ADMIN_PASSWORD\"}" | field key)

    call $key POST /sessions '{"subscriber": "447700900001", "requested": 800}'    # grants 500
    call $key POST /sessions/1/reports '{"used": 300}'
    call $key POST /sessions/1/end '{"used": 420}'                                 # refunds 80
    call $staff GET '/sessions?subscriber=447700900001&state=ended'
    call $staff GET /subscribers/447700900001/balance                              # 1580 available
    call $staff POST /sessions/1/credits '{"units": 20, "reason": "Counted twice"}'
    call $staff GET /subscribers/447700900001/history                              # the credit, and the purchase

## Routes
Callers send a bearer token, which is a gateway's key or what `POST /login` gave for a `name` and `password`. A route marked † needs an `Idempotency-Key` header, which all of a gateway's keys share, and a retry under the same one gets the first reply, or `session_closed` if that was a grant and the session has since closed. A refusal isn't kept under its key, so its retry may be accepted. Each staff member has their own keys, so a colleague's retry of a credit is a second credit. An error is `{"error", "code"}`, where the code may be missing, and a bad input's has its `field`. A list with `items` is paged by `limit` and `after`, which takes the last page's `next`.

| A gateway calls | With | To |
|-|-|-|
| `POST /sessions` † | `subscriber`, `requested` | Open a session with its first slice |
| `POST /sessions/:id/slices` † | `requested` | Add a slice to what it holds |
| `POST /sessions/:id/reports` | `used` | Report the session's **total** usage so far |
| `POST /sessions/:id/end` | `used` | Report the final total, and refund the rest |
| `GET /gateways/me` | | Try its key |

The first four reply with the session's `id`, `state`, `reserved`, `used` and `overrun`, the slice that was `granted`, if any, and while it's open, the time to `report_by`. They refuse with 402 `no_balance`, 404 `unknown_subscriber`, 409 `session_closed`, 409 `report_due` or 409 `usage_went_back`. After an outage, a late report is accepted if its session hasn't been closed yet.

Each staff role can also do what the ones above it in this table can.

| Role | Route | With |
|-|-|-|
| support | `GET /sessions` | Any of `subscriber`, `state` (`open`, `ended` or `timed_out`), and the dates `from` and `to`. A blank or unknown one gets 400 |
| | `GET /sessions/:id`, with each bucket's `granted`, `extra`, `reserved`, `consumed`, `refunded` and `credited` | |
| | `GET /subscribers/:id`, and its `/balance`, `/buckets` and `/history` | |
| | `GET /plans`, `GET /gateways`, `POST /logout` | |
| | `POST /password` | `old_password`, `new_password` |
| billing | `PUT /plans/:name` | `slice_cap` |
| | `PUT /subscribers/:id` | `plan` |
| | `POST /subscribers/:id/buckets` † | `size`, `expires_at`, and optionally the payment's `reference` |
| | `POST /subscribers/:id/buckets/:bucket_id/withdrawal` † | `reason` |
| | `POST /subscribers/:id/buckets/:bucket_id/correction` † | `size`, `reason` |
| | `POST /sessions/:id/credits` † | `units`, `reason`, and an `expires_at` that they'll all last until, which is optional unless some have expired |
| admin | `POST /staff` | `name`, `password`, `role` |
| | `GET /staff`, `POST /staff/:id/disable` | |
| | `POST /gateways` | `name` |
| | `POST /gateways/:id/keys` | `label`, the admin's own `password`, and optionally the id of a key that it `replaces` |
| | `GET /gateways/:id/keys`, `DELETE /gateways/:id/keys/:key_id` | |

A credit, a withdrawal or a correction replies 201 with its entry in the history. A purchase refuses with 400 `past_expiry`, 409 `too_many_buckets` or 409 `duplicate_reference`, and a withdrawal with 409 `bucket_closed`. A credit refuses with 400 `past_expiry`, 409 `too_much_credit`, 409 `expiry_needed` or 409 `too_many_buckets`. A correction refuses with 409 `bucket_closed`, 409 `too_many_buckets`, or 409 `size_too_small` if the bucket has more units reserved and consumed than the new size.

Anyone may call `GET /healthz`. It doesn't look at the database, so it says 200 even while that's down.

## What's proved, and what isn't
The proofs are about what a change does to a subscriber's buckets and to one session, once those have been read from the database. Reading the right rows and saving the result are only tested.

A withdrawn bucket counts as having expired when it was withdrawn. A bucket is *live* while a session holds units in it, or it has some left to grant. Any other can be *retired*: it's still listed, but grants no longer read it, unless setting the clock back makes it live again.

**Proved,** of a grant, a report, an end or a timeout (src/quota.stet, src/meter.stet and `keep_rules` in src/ledger.stet):
- After any of them, the units reserved and consumed in unexpired buckets are within those purchased in them, and no bucket is below zero or above its size. Units that a session still holds in an expired bucket are outside that sum.
- A grant is exactly the least of the request, the cap and the unreserved balance. It only adds to what the session holds in each bucket.
- A grant is refused only if the session is closed, the session holds expired units, or the unreserved balance is 0. The reason given is the first of those, and nothing changes.
- A grant takes nothing from an expired bucket, or from one while another that expires sooner has units left. Of two that expire together, the one with the lower id goes first.
- A report or an end charges just the usage that's new since the last, so a repeat charges nothing. It takes the units that the session holds first, and then the unreserved ones in unexpired buckets, which it counts as `extra`. Each kind is taken in the order of grants: soonest expiry, then lowest id. What other sessions hold is left alone.
- A session's charges and its `overrun` add up to what it reported. The overrun never shrinks, and grows only in a change that leaves the session holding nothing and the subscriber with nothing available.
- An end or a timeout gives back exactly the session's unused units, each to its own bucket, and leaves other sessions' units alone.
- After an accepted grant, report, end or timeout, the session holds no expired units.
- Whatever the clock says, nothing is granted from a withdrawn bucket or charged to it as extra. Units that a session already held there can still pay for its next report.
- No grant, report, end or timeout changes what has been credited.
- A closed session refuses every report and slice.
- `report_by` is worked out as the earliest of the session's timeout and the expiries of the units that it holds.

**Proved,** of a purchase (`add_purchase` in src/ledger.stet):
- It adds one unused bucket of the given size and expiry, and leaves the others as they were. Apart from a duplicate reference, which the database catches, it's refused only if that expiry has passed, the subscriber has 1,000 live buckets or more, or the new bucket's id is taken.
- It picks for retiring exactly the buckets that aren't live. A credit, a withdrawal or a correction retires buckets too, but it's only tested that those leave the live ones alone.

**Proved,** of a credit (src/credits.stet):
- It credits exactly its units, and the unreserved balance rises by exactly that much. A session is never credited more for a bucket than it was charged there, and nothing for one that was withdrawn.
- It undoes the charges with the latest expiry first, and of two that expire together, the one with the higher id.
- Units go back to their bucket if it's unexpired, and doesn't expire before the credit's expiry, if it has one. The rest become one unused bucket with that expiry, so none of them goes in a bucket that expires sooner. Nothing else changes in any bucket, or in the session's rows for them, and no bucket goes below zero or above its size.
- It's refused only for an expiry that has passed, more units than can be credited, a missing expiry that's needed, or more than 1,000 live buckets afterward, and the reason given is the first of those.

**Proved,** of a withdrawal (`withdraw_bucket` in src/ledger.stet):
- It's accepted exactly if the bucket is one of the subscriber's and is unexpired.
- It sets that bucket's `withdrawn_at` and nothing else. Its `units` are what the unreserved balance lost.

**Proved,** of a correction (`correct_bucket` in src/ledger.stet):
- It's accepted exactly if the bucket is one of the subscriber's and is unexpired, the new size covers its reserved and consumed units, and at most 1,000 buckets are live afterward.
- It sets that bucket's size and nothing else, and overdraws no bucket. The unreserved balance moves by exactly the difference between the sizes.

**Proved,** of the order of calls (src/main.stet, `add_bucket`, `credit`, `withdraw` and `correct` in src/ledger.stet, and `grant` in src/charging.stet):
- Every change to a subscriber's units asks for their lock before it reads the clock. For a credit, it's only tested that the lock is the right subscriber's.
- A grant, a purchase, a credit, a withdrawal or a correction judges expiry by that reading of the clock.
- Retired buckets that are live again are looked for under that subscriber's lock, and by that reading of the clock.
- A grant is given the cap that was just looked up for the session's subscriber.
- An accepted purchase, credit, withdrawal or correction asks for exactly one entry in the history, with its own kind, units, bucket and time. A correction's also has the size before.

The proofs stop at SQL and HTTP. They don't know what a statement does, or what a request or a reply holds. So it's only tested that a report, an end or a timeout makes the right change, with the total that the gateway sent and the current time. A bucket can also expire, or a session close, in the moment between the check and the gateway getting its reply.

**Checked on every change to a session, and every credit:** the rows that were read agree with each other, which the proofs rely on. If they don't, the call gets 500.

**Checked by the database at each commit:**
- A bucket stays within its size, and a retired one has nothing reserved.
- A bucket's reserved units equal what all sessions hold in it, and its consumed units equal what they were charged to it, less what credits put back. A trigger keeps that second total in the table `bucket_charge`, and the check trusts that nothing else writes there.
- A session's charges and overrun add up to its `used`, and a closed session holds nothing. Its `extra` and its `credited` in a bucket are each within what it was charged there.
- A withdrawn bucket stays withdrawn, gives nothing beyond what sessions hold in it, and gets no consumed units back.
- No two buckets that haven't been withdrawn have the same reference.
- A new bucket has exactly one entry in the history that made it, and at most one that withdrew it. When a credit is entered, its session's entries add up to what its rows were credited. No entry is changed or deleted.

**Only tested:**
- That the lock keeps other changes out, that the cap is read under it, and the statements that find the cap and the time.
- Reading, saving and retiring rows. That includes that a refusal saves nothing, that a correction leaves sessions alone, and that a credit, a withdrawal or a correction finds the retired buckets that it needs.
- That every change finds the buckets that are live again after the clock is set back, so the balance that staff see can all be granted.
- Which reason is given when a report, an end, a purchase, a withdrawal or a correction is refused.
- That older purchases get lower ids, and so go first in a tie.
- The name, session, reason and reference in a history entry, and the entries for purchases from before there was a history.
- Retries under an idempotency key. That includes that a gateway's keys share them, and that a repeat grants nothing to a closed session.
- When a timeout fires.
- What's said of a bad input, the latest expiry, and the warning about `ADMIN_NAME`.
- The balance that staff see, searches and replies.
- Logins, keys, who may call what, and that a gateway can't tell another's usage or state from its replies. Gateways can infer a subscriber's unreserved balance from their grants, and how many sessions there are from the ids.

The tests include races, calls that wait on the lock while a bucket expires, injected faults, a clock that's set back, a repeat of each signed-in write, an upgrade from older rows, a model that follows each unit of two subscribers through two gateways and through credits, withdrawals, corrections and changes of the clock, and two real servers on one database.
