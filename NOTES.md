# Notes

## Open questions
There are none.

## What must always hold
1. Nobody gets more data than they paid for: a subscriber's reserved plus consumed units never exceed the units purchased in unexpired buckets. A bucket that a credit made counts as purchased. Here and in rule 4, a corrected bucket counts as purchased at its latest size.
2. A grant is never larger than the slice requested, the plan's cap or the unreserved balance.
3. The units that expire soonest are reserved first, and expired ones are never granted.
4. Nobody loses units that they didn't use. When a session ends or times out, exactly its unused units go back to their own buckets, and no bucket goes below zero or above its purchase size.
5. A usage report for a closed session is refused and changes nothing.
6. Nobody is charged twice for the same usage, however often it's reported, and usage that was credited isn't charged again.
7. A gateway reaches only its own sessions, and only billing staff and admins add, credit, withdraw or correct units.
8. No reply grants units to a session that has closed.
9. A report adds to `overrun` only if it leaves its session holding nothing and the subscriber with nothing available.
10. Each unit of reported usage is charged to one bucket or counted as overrun, exactly once, and never at the cost of what another session holds.
11. No unit that was charged is credited twice, even by two people at once, and a credit raises the available balance by exactly its units.
12. Once a bucket is withdrawn, nothing more is granted from it, charged to it as extra, or credited for it, even if the clock is set back.
13. Each accepted purchase, credit, withdrawal and correction is in the history exactly once, and a refused one changes nothing. An entry never changes.
14. No two buckets have the same reference, apart from those that were withdrawn.
15. A correction changes its bucket's size, and no other bucket or session.
16. Whatever the clock has done, the balance that staff see as available is what can be granted.
17. No unit of a credit that has an `expires_at` expires before then, unless staff withdraw its bucket.

## Other rules
- Units are whole numbers, of whatever the operator counts in. A size, a cap, a request or a session's usage is at most 10^14.
- A body whose `size`, `reference`, `reason`, `subscriber` or `plan` isn't allowed gets 400, with that `field` and an error that gives its rule. So does a NUL in a gateway's `name`, or in a key's `label` or `replaces`.
- A subscriber's id is 1 to 15 digits. A plan's name is 1 to 64 lower-case letters, digits and hyphens.
- A bucket's expiry is an instant, which has to be in the future when it's loaded. From that instant it gives nothing. Of two that expire together, the older purchase goes first.
- A purchase or a credit whose `expires_at` is after the year 9999, in UTC, gets 400, though a bucket that already has such an expiry works, and is listed with it.
- A purchase may have a `reference` of 1 to 64 ASCII letters, digits, hyphens and underscores, in which case matters. One that any subscriber's bucket has, however old, gets 409 `duplicate_reference`, which comes after `past_expiry` and `too_many_buckets`. A withdrawn bucket still shows its reference, but frees it.
- A purchase with no reference that's sent again after a day, or by a colleague, is loaded twice even under the same idempotency key.
- Expiry goes by the database's clock as it now stands. If that's set back, a bucket that had expired gives its units again, unless it was withdrawn.
- Staff can't leave a subscriber with more than 1,000 live buckets. One doesn't count once it's used up, or has expired with nothing reserved in it. Setting the clock back can leave more, which all give their units and all count toward `too_many_buckets`.
- An expired bucket drops out of both sides of the balance and of rule 1, even while a session still holds units in it.
- A withdrawn bucket counts as having expired at its `withdrawn_at`, in every rule here, including the order of charges. It's listed with the `expires_at` that it was loaded with. A gateway that holds units in it isn't told, and a repeated opening or slice still gets its first reply.
- Any bucket that hasn't expired or been withdrawn can be withdrawn, even one that's used up or that a credit made. Any other gets 409 `bucket_closed`, and another subscriber's gets 404.
- Any bucket that could be withdrawn can be corrected instead, any number of times, even to the size that it has. It keeps its id, expiry, reference and place in the order of grants, and its charges can still be credited. If it was used up, its new units can be granted.
- A correction's refusals come in this order: 404 for another subscriber's bucket, and then 409 `bucket_closed`, `size_too_small` and `too_many_buckets`. The least size is the bucket's `reserved` plus its `consumed`, so an excess is neither written off nor charged elsewhere. The last refusal counts the live buckets that it would leave, including a used-up one that it grows.
- The gateway is told to report by the first expiry among the units that it holds. From that expiry until it reports, a further slice gets 409 `report_due`, which comes after `session_closed` and before `no_balance`. The report is still charged to the expired units that it holds, and the rest of them go back to their bucket.
- New usage in a report or an end consumes the session's held units, those that expire soonest first. The rest is charged as `extra` to the subscriber's unreserved units in unexpired buckets, in the order that grants take them, whatever the cap.
- What's still uncovered is added to `overrun`, and the report is accepted. No later report, top-up, correction or refund charges it.
- In a session's row for a bucket, `consumed` includes `extra`, and `granted` doesn't. A bucket that gave only extra units has a row too.
- A credit gives back units that an open or a closed session was charged, granted or extra, and that haven't been credited yet. Overrun and charges to a withdrawn bucket can't be credited. It undoes the charges to the bucket with the latest expiry first, and of two that expire together, the newer.
- Credited units go back to their bucket, even if it was used up, and its `consumed` falls. But a bucket that has expired, or that expires before the credit's `expires_at`, stays as it is. The units from all such buckets become one new bucket that expires at that `expires_at`.
- A credit's refusals come in this order: 400 `past_expiry`, even if no expiry is needed, and then 409 `too_much_credit`, `expiry_needed` and `too_many_buckets`. The last counts the live buckets that it would leave, including used-up ones that it refills.
- A colleague's retry of a credit is a second credit, even under the same idempotency key.
- Staff see `credited` on a session, in a search too, and on each of its rows. A credit changes nothing else about the session: not its `used`, a row's `consumed`, what it holds, its timeout or the gateway's replies.
- A credit, a withdrawal or a correction needs a `reason` of 1 to 500 characters (Unicode code points) that isn't blank and has no NUL. It's kept as it was sent.
- The history is newest first, in the order that the changes took their turns. Each entry has `id`, `kind`, `at`, `by` and `units`. Purchases from before there was a history have their time of loading as `at`, and no `by`.
- A `purchase` entry has the size that was loaded as `units`, its `bucket_id` and any `reference`. A `credit` has `session_id`, `reason` and the `bucket_id` of any bucket that it made, which has no `purchase` entry. A `withdrawal` has `bucket_id` and `reason`, and its `units` are what it took from the available balance, which may be 0. A `correction` has `bucket_id`, `reason`, the new size as `units` and the size before as `old_size`.
- An opening that would be granted nothing leaves no session. A refused further slice leaves the session open, with what it held.
- The plan's cap is for each grant. A session may ask for further slices, which add to what it holds. A new cap or plan applies from the next grant, even in an open session.
- Calls for one subscriber take turns. One that has to wait goes by the time and the cap as they are when its turn comes.
- Each accepted report or slice starts the timeout again, and a refused one doesn't, nor does a repeat under its idempotency key. A session is open until the background job closes it, about a second after its time, or later if thousands fall silent together.
- A timeout charges only what had been reported. An outage of this service times sessions out too: after one that's longer than the timeout, the job starts closing every open session. A late report is accepted if its session hasn't been closed yet. Otherwise it's refused, and the usage since the last report is free.
- An end that's sent again gets `session_closed`. But a write that's repeated within a day under its idempotency key changes nothing and gets its first reply. Once the session has closed, that's still so of a report or an end, while a repeated opening or slice gets `session_closed`.
- A refusal isn't kept under its idempotency key, so a repeat of a refused call is judged afresh, and may be accepted.
- Calls that carry a password or end a login keep no reply. A repeated hire or key issue gets 409 `already_done`, and a repeated logout or password change gets 401.
- Any gateway may open a session for any subscriber. Another gateway's session gets 404.
- A search's `from` and `to` are the first and last days, in UTC, on which a session was opened. The newest come first. An unknown parameter or a blank filter gets 400, with an error that names it. A blank `after` asks for the first page. Sessions and buckets are never deleted.
- All of a gateway's keys share their idempotency keys, however they were issued, and different gateways never do. A reply from a build before that rule is found only by the key that got it, or by that key's replacement.
- A replaced gateway key works for another hour. A revoked key stops at once, and the gateway's sessions stay open for its other keys.
- Disabling an admin doesn't revoke what they set up. The gateway keys that they issued go on working, and so do the passwords that they chose for new staff, until those are revoked or changed.
- A staff login lasts 12 hours. An admin chooses a new account's first password, and can disable only those of a lower rank. An admin from the settings outranks everyone who was there before, and everyone who's hired later. Going back to an earlier `ADMIN_NAME`, or giving one that staff already have, changes nothing. The start logs a warning just if that account is disabled or isn't an admin.
