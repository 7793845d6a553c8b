# Reviews

## 2027-01-07, at 12b59b5
**No bug was found.**

### What was tried
All of it ran against the built program on Postgres. Setting the clock back and upgrading from an older build weren't tried.
- **A model, written for this review.** 28,000 random calls of every kind that moves units, over two servers, with tied expiries that passed in real time. Every refusal, balance, bucket, session row and history agreed.
- **Races and restarts.** 32 callers on three subscribers for a minute, with 2 s timeouts and retries under either of a gateway's keys. A server was killed five times, and the database's connections were cut five times. Every accepted grant and history entry was stored once, nothing stayed reserved, and nothing deadlocked.
- **Odd input.** Sizes and reasons at their limits, NULs, duplicate fields, expiries with nanoseconds, offsets or the year 9999, and odd ids, filters, cursors and idempotency keys. None got a 500.
- **Strangers and repeats.** No token, the wrong kind, a revoked key and a disabled account on the other server, replacing another gateway's key or a lapsed one, and a repeat after a new login or password.
- **Size.** A session that drew on 8,000 buckets took under 1 s a call. 108,000 sessions that fell silent together were refunded in about 150 s while calls went on, and paging found each once. One blocked timeout didn't hold up another subscriber's.
- **README.md's example,** with two servers that started together on an empty database.

### For the owner to decide
Each of these was seen, and could be what's wanted. Those that can cost the most come first.
1. **A mistyped size can't be put right while a session holds more than the right one.** Load 10,000 for 1,000, on a cap of 5,000, and open for 5,000. Correcting it to 1,000 gets `size_too_small`, though nothing has been used. Staff can go down to 5,000, which the session may then use, and have to come back when it has ended. This is the open question in NOTES.md.
2. **One payment can be used twice.** Load 1,000 with a reference, use it all, and withdraw the bucket, which takes 0. The same reference then loads another 1,000. Should a withdrawal free the reference of a bucket that has been used?
3. **Usage can be free while the subscriber has paid units.** With a bucket of 500, X holds 499 and Y holds 1. Y ends with 400 used, and X with 0. Y's `overrun` is 399, and 499 are available. Likewise, if 1,000 was typed as 100 and a session used 600, correcting it leaves 900 available and not 400. And an end that comes after the timeout is refused, so its usage is never charged.
4. **A retry can be told of units that have gone.** Open for 500 under key K, withdraw the bucket, and report 0, which leaves the session holding nothing. The opening, repeated under K, still says `granted` 500 and `reserved` 500. A gateway that believes it uses 500 as overrun.
5. **A colleague's retry of a credit is a second credit.** On a session that was charged 300, two staff sent the same credit of 100 under the same idempotency key, and 200 were credited. NOTES.md warns of this only for a purchase, which can have a `reference`. A credit can't.
6. **A refusal isn't kept under its idempotency key.** An opening that got 402, repeated under its key after a top-up, got 201. So did a correction that had got `size_too_small`, once the session ended. That's usual, but README.md and NOTES.md say that a repeat gets its first reply, and don't make this exception.
7. **A payment with a mistyped, early expiry can't be entered again under its reference once that has passed.** The withdrawal gets `bucket_closed`, and the purchase `duplicate_reference`. Staff have to leave the reference off, and lose its protection.
8. **A bucket that a credit made can be corrected to any size.** One of 30 became 1,000,000, with no payment. The ticket allows it, and the history shows who did it.

Also, each start after the first with the same `ADMIN_NAME` logs "WARNING: no working admin has the admin's name", though that admin works. An operator who follows its advice adds a needless admin.
