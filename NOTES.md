# Notes

## Open questions
None.

## What must always hold
1. Nobody gets more data than they paid for: a subscriber's reserved plus consumed units never exceed the units purchased in unexpired buckets.
2. A grant is never larger than the slice requested, the plan's cap or the unreserved balance.
3. The units that expire soonest are reserved first, and expired ones are never granted.
4. Nobody loses units that they didn't use. When a session ends or times out, exactly its unused units go back to their own buckets, and no bucket goes below zero or above its purchase size.
5. A usage report for a closed session is refused and changes nothing.
6. Nobody is charged twice for the same usage, however often it's reported.
7. A gateway reaches only its own sessions, and only billing staff add units.
8. No reply grants units to a session that has closed.
9. A report adds to `overrun` only if it leaves its session holding nothing and the subscriber with nothing available.
10. Each unit of reported usage is charged to one bucket or counted as overrun, exactly once, and never at the cost of what another session holds.

## Other rules
- Units are whole numbers, of whatever the operator counts in. A size, a cap, a request or a session's usage is at most 10^14.
- A subscriber's id is 1 to 15 digits. A plan's name is 1 to 64 lower-case letters, digits and hyphens.
- A bucket's expiry is an instant, which has to be in the future when it's loaded. From that instant it gives nothing. Of two that expire together, the older purchase goes first.
- A purchase has no reference of its own, and can't be changed or undone. One that's sent again after a day, or by a colleague, is credited twice even under the same idempotency key.
- A subscriber has at most 1,000 live buckets. One doesn't count once it's used up, or has expired with nothing reserved in it.
- An expired bucket drops out of both sides of the balance and of rule 1, even while a session still holds units in it.
- The gateway is told to report by the first expiry among the units that it holds. From that expiry until it reports, a further slice gets 409 `report_due`, which comes after `session_closed` and before `no_balance`. The report is still charged to the expired units that it holds, and the rest of them go back to their bucket.
- New usage in a report or an end consumes the session's held units, those that expire soonest first. The rest is charged as `extra` to the subscriber's unreserved units in unexpired buckets, in the order that grants take them, whatever the cap.
- What's still uncovered is added to `overrun`, and the report is accepted. No later report, top-up or refund charges it.
- In a session's row for a bucket, `consumed` includes `extra`, and `granted` doesn't. A bucket that gave only extra units has a row too.
- An opening that would be granted nothing leaves no session. A refused further slice leaves the session open, with what it held.
- The plan's cap is for each grant. A session may ask for further slices, which add to what it holds. A new cap or plan applies from the next grant, even in an open session.
- Calls for one subscriber take turns. One that has to wait goes by the time and the cap as they are when its turn comes.
- Each accepted report or slice starts the timeout again, and a refused one doesn't, nor does a repeat under its idempotency key. A session is open until the background job closes it, about a second after its time, or later if thousands fall silent together.
- A timeout charges only what had been reported. An outage of this service times sessions out too: after one that's longer than the timeout, every open session is refunded, its report is refused, and the usage since its last report is free.
- An end that's sent again gets `session_closed`. But a write that's repeated within a day under its idempotency key changes nothing and gets its first reply. Once the session has closed, that's still so of a report or an end, while a repeated opening or slice gets `session_closed`.
- Calls that carry a password or end a login keep no reply. A repeated hire or key issue gets 409 `already_done`, and a repeated logout or password change gets 401.
- Any gateway may open a session for any subscriber. Another gateway's session gets 404.
- A search's `from` and `to` are the first and last days, in UTC, on which a session was opened. The newest come first. An unknown parameter or a blank filter gets 400, with an error that names it. A blank `after` asks for the first page. Sessions and buckets are never deleted.
- All of a gateway's keys share their idempotency keys, however they were issued, and different gateways never do. A reply from a build before that rule is found only by the key that got it, or by that key's replacement.
- A replaced gateway key works for another hour. A revoked key stops at once, and the gateway's sessions stay open for its other keys.
- Disabling an admin doesn't revoke what they set up. The gateway keys that they issued go on working, and so do the passwords that they chose for new staff, until those are revoked or changed.
- A staff login lasts 12 hours. An admin chooses a new account's first password, and can disable only those of a lower rank. An admin from the settings outranks everyone who was there before, and everyone who's hired later. Going back to an earlier `ADMIN_NAME` changes nothing.
