# Notes

## Open questions
There are none.

## What must always hold
1. Nobody gets more data than they paid for: a subscriber's reserved plus consumed units never exceed the units purchased in unexpired buckets. A bucket that a credit made counts as purchased. Here and in rule 4, a corrected bucket counts as purchased at its latest size.
2. A grant is never larger than the slice requested, the plan's cap or the unreserved balance.
3. The units that expire soonest are reserved first, and expired ones are never granted.
4. Nobody loses units that they didn't use. When a session ends or times out, exactly its unused units go back to their own buckets, and no bucket goes below zero or above its purchase size.
5. A usage report for a closed session is refused and changes nothing, and no reply grants it units.
6. Each unit of reported usage is charged to one bucket or counted as overrun, exactly once, however often it's reported and even if it's credited. That's never at the cost of what another session holds.
7. A report adds to `overrun` only if it leaves its session holding nothing and the subscriber with nothing available.
8. A gateway reaches only its own sessions, and only billing staff and admins add, credit, withdraw or correct units.
9. No unit that was charged is credited twice, even by two people at once, and a credit raises the available balance by exactly its units. If it has an `expires_at`, none of them expires before then, unless staff withdraw its bucket.
10. Once a bucket is withdrawn, nothing more is granted from it, charged to it as extra, or credited for it, even if the clock is set back.
11. A correction changes its bucket's size, and nothing else about any bucket or session.
12. Each accepted purchase, credit, withdrawal and correction is in the history exactly once, and a refused one changes nothing. An entry never changes.
13. No two buckets have the same reference, apart from those that were withdrawn.
14. Whatever the clock has done, the balance that staff see as available is what can be granted.

## Other rules
These are the ones that neither SPEC.md nor README.md gives.

### Input
- A body whose `size`, `reference`, `reason`, `subscriber` or `plan` isn't allowed gets 400, with that `field` and an error that gives its rule. So does a NUL in a gateway's `name`, or in a key's `label` or `replaces`. A bad staff name or password gets `bad_name` or `bad_password`, with no `field` when hiring.
- A subscriber's id is 1 to 15 digits. A plan's name is 1 to 64 lower-case letters, digits and hyphens.
- A `reference` is 1 to 64 ASCII letters, digits, hyphens and underscores, and its case matters.
- A `reason` is 1 to 500 characters (Unicode code points), isn't blank and has no NUL. It's kept as it was sent.
- An `expires_at` after the year 9999, in UTC, gets 400. A stored bucket with such an expiry works, and is listed with it.

### Buckets
- An expiry is an instant on the database's clock as it now stands, and from then the bucket gives nothing. If the clock is set back, a bucket that had expired gives its units again, unless it was withdrawn.
- An expired bucket drops out of every total in the balance, even while a session still holds units in it.
- A purchase's refusals come in the order `past_expiry`, `too_many_buckets`, `duplicate_reference`. A reference is taken by any subscriber's bucket, however old.
- A withdrawn bucket is listed with the `expires_at` and the reference that it was loaded with. A gateway that holds units in it isn't told.
- A bucket can be withdrawn or corrected even if it's used up or a credit made it. It can be corrected any number of times, even to the size that it has.
- A withdrawal or a correction of another subscriber's bucket gets 404. The refusals after that come in the order `bucket_closed`, `size_too_small`, `too_many_buckets`.

### Sessions
- Any gateway may open a session for any subscriber. Another gateway's session gets 404.
- An opening that would be granted nothing leaves no session. A refused further slice leaves the session open.
- The plan's cap is for each grant, so it limits neither what a session holds in all nor its extra units. A new cap or plan applies from the next grant, even in an open session.
- Once units that a session holds have expired, a further slice gets `report_due` until it reports. That report is still charged to those units, and the rest of them go back to their bucket.
- A report is accepted even if it adds to `overrun`. No later report, top-up, correction or refund charges the overrun.
- Calls for one subscriber take turns. One that has to wait goes by the time and the cap as they are when its turn comes.
- Each accepted report or slice starts the timeout again, and a refused one doesn't. A session is open until the background job closes it, about a second after its time, or later if thousands fall silent together.
- A timeout charges only what had been reported, so the usage since the last report is free. An outage of this service that's longer than the timeout starts closing every open session.

### Credits
- An open or a closed session can be credited for what it was charged, granted or extra, but not for its overrun. An `expires_at` that has passed is refused even if none is needed.
- A credit changes only the `credited` of the session and of its rows, and not its `used`, a row's `consumed`, its timeout or the gateway's replies. A bucket that gets units back has that many fewer `consumed`.
- A credit's new bucket outlasts the withdrawal of the bucket that its units came from.

### What staff see
- In a session's row for a bucket, `consumed` includes `extra`, and `granted` doesn't. A bucket that gave only extra units has a row too. A session shows its total `credited`, in a search as well.
- A search's `from` and `to` are the first and last days, in UTC, on which a session was opened. The newest come first. The error for an unknown parameter or a blank filter names it, and a blank `after` asks for the first page. Sessions and buckets are never deleted.
- The history is newest first, in the order that the changes took their turns. Each entry has `id`, `kind`, `at`, `by` and `units`. Purchases from before there was a history have their time of loading as `at`, and no `by`.
- A `purchase` entry has the size that was loaded as `units`, its `bucket_id` and any `reference`. A `credit` has `session_id`, `reason` and the `bucket_id` of any bucket that it made, which has no `purchase` entry. A `withdrawal` has `bucket_id` and `reason`, and its `units` are what it took from the available balance, which may be 0. A `correction` has `bucket_id`, `reason`, the new size as `units` and the size before as `old_size`.

### Accounts and keys
- A staff login lasts 12 hours. An admin chooses a new account's first password, and can disable only those of a lower rank. A disabled account can't be enabled again, and its name stays taken.
- An admin from the settings outranks everyone who was there before, and everyone who's hired later. Going back to an earlier `ADMIN_NAME`, or giving one that staff already have, changes nothing, so a hired admin keeps their rank. The start logs a warning just if that account is disabled or isn't an admin.
- Disabling an admin doesn't revoke what they set up. The gateway keys that they issued go on working, and so do the passwords that they chose for new staff, until those are revoked or changed.
- A replaced gateway key works for another hour. A revoked key stops at once, and the gateway's sessions stay open for its other keys.
