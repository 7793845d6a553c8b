# Reviews

## 2027-01-07, at 12b59b5
**No bug was found.**

### What was tried
All of it ran against the built program on Postgres. Setting the clock back and upgrading from an older build weren't tried.
- **A model, written for this review.** 28,000 random calls of every kind that moves units, over two servers, with tied expiries that passed in real time. Every refusal, balance, bucket, session row and history agreed.
- **Races and restarts.** 32 callers on three subscribers for a minute, with 2 s timeouts and retries under either of a gateway's keys. A server was killed five times, and the database's connections were cut five times. Every accepted grant and history entry was stored once, nothing stayed reserved, and nothing deadlocked.
- **Odd input.** Sizes and reasons at their limits, NULs, duplicate fields, expiries with nanoseconds, offsets or the year 9999, and odd ids, filters, cursors and idempotency keys. None got a 500.
- **Strangers and repeats.** No token, the wrong kind, a revoked key and a disabled account on the other server, replacing another gateway's key or a lapsed one, and a repeat after a new login or password.
- **Size.** A session that drew on 8,000 buckets took under 1 s a call. 108,000 sessions that fell silent together were refunded in about 150 s while calls went on, and paging found each once. One blocked timeout didn't hold up another subscriber's.
- **README.md's example,** with two servers that started together on an empty database.

### For the owner to decide
Each of these was seen, and could be what's wanted. Those that can cost the most come first.
1. **A mistyped size can't be put right while a session holds more than the right one.** Load 10,000 for 1,000, on a cap of 5,000, and open for 5,000. Correcting it to 1,000 gets `size_too_small`, though nothing has been used. Staff can go down to 5,000, which the session may then use, and have to come back when it has ended. This is the open question in NOTES.md.
2. **One payment can be used twice.** Load 1,000 with a reference, use it all, and withdraw the bucket, which takes 0. The same reference then loads another 1,000. Should a withdrawal free the reference of a bucket that has been used?
3. **Usage can be free while the subscriber has paid units.** With a bucket of 500, X holds 499 and Y holds 1. Y ends with 400 used, and X with 0. Y's `overrun` is 399, and 499 are available. Likewise, if 1,000 was typed as 100 and a session used 600, correcting it leaves 900 available and not 400. And an end that comes after the timeout is refused, so its usage is never charged.
4. **A retry can be told of units that have gone.** Open for 500 under key K, withdraw the bucket, and report 0, which leaves the session holding nothing. The opening, repeated under K, still says `granted` 500 and `reserved` 500. A gateway that believes it uses 500 as overrun.
5. **A colleague's retry of a credit is a second credit.** On a session that was charged 300, two staff sent the same credit of 100 under the same idempotency key, and 200 were credited. NOTES.md warns of this only for a purchase, which can have a `reference`. A credit can't.
6. **A refusal isn't kept under its idempotency key.** An opening that got 402, repeated under its key after a top-up, got 201. So did a correction that had got `size_too_small`, once the session ended. That's usual, but README.md and NOTES.md say that a repeat gets its first reply, and don't make this exception.
7. **A payment with a mistyped, early expiry can't be entered again under its reference once that has passed.** The withdrawal gets `bucket_closed`, and the purchase `duplicate_reference`. Staff have to leave the reference off, and lose its protection.
8. **A bucket that a credit made can be corrected to any size.** One of 30 became 1,000,000, with no payment. The ticket allows it, and the history shows who did it.

Also, each start after the first with the same `ADMIN_NAME` logs "WARNING: no working admin has the admin's name", though that admin works. An operator who follows its advice adds a needless admin.

## 2027-01-07, a second review, at 16553d3
**One bug was found.** It needs the database's clock to be set back.

### The bug: after the clock is set back, paid units are shown but never granted
**Input,** on a plan with a cap of 500:
1. Load bucket A of 1,000, which expires in 12 hours.
2. Put the database's clock a day ahead, and load bucket B of 10, which expires months later.
3. Put the clock right. A has 12 hours left, and the balance has `available` 1,010.
4. Open a session for 500, end it with 300 used, and open another.

**The right answer** is a grant of 500 from A, an `overrun` of 0, and then another grant. Without B's purchase, the program does grant 500 from A. The units that expire soonest go first (rule 3 in NOTES.md), and there's overrun only if nothing is available (rule 9). README.md says that a grant is exactly the least of the request, the cap and the unreserved balance.

**What it did:** it granted 10, and the end had `overrun` 290. The next opening got 402 `no_balance`, while staff saw `available` 1,000 and A listed as unexpired and unused. So the subscriber is cut off with units that they paid for, and 290 were free.

A credit, or a withdrawal or correction of another bucket, does the same in place of the purchase. So does a step back of only 5 s across an expiry, though few seconds are then at stake. Neither a restart nor another top-up brings A back. Correcting A to the size that it has does.

To move the clock, I put my own `now()` and `clock_timestamp()` ahead of `pg_catalog` on the search path of a scratch database's role.

### What else was tried
All of it ran against the built program on Postgres, and found no other bug. A failover, a pooler and a crash of Postgres itself weren't tried.
- **Clocks.** The database 10 minutes ahead of the server and behind it, a step back past a withdrawal, and a repeat just before and after its key lapsed. Lapsed keys are cleared away.
- **Upgrades** from four older builds (9574772, 1cacca3, 38552e6 and 21700c8), and through the last three in turn, with open sessions and kept replies. Old charges could be credited, and the older build then refused to start. The last was also upgraded while it served 12 callers, and no call failed.
- **Lost commits.** A proxy cut the database's connection 837 times just after a commit, and 1,603 times elsewhere. Under retries, every kind of write that moves units was made once.
- **Outages.** A copy that froze under load held its subscribers up for 8 s at most. After two minutes without a database, a silent session was refunded within a second. A dump that was taken under load was restored, and its open sessions could end.
- **An old database,** of 2 million sessions and 400,000 buckets, with 100,000 and 20,000 of them for one subscriber. No call took 0.1 s, including 48 mixes of search filters, and paging agreed with SQL when times were tied.
- **A busy subscriber.** 100 callers on one with 1,000 buckets delayed another's opening by 1.5 s at most. Changes of plan and cap raced with grants, and nothing deadlocked.
- **Accounts and input.** Odd and clashing names, ranks, an `ADMIN_NAME` that staff already have, replacing a key twice, totals above 2^53, and dates at the ends of the calendar.

### For the owner to decide
Each of these was seen, and could be what's wanted.
1. **A credit can vanish moments after it's given.** A session used all of a bucket of 100 that was about to expire. Staff credited 100 with an `expires_at` next week, and got 201. Three seconds later nothing was available, and crediting it again got `too_much_credit`. NOTES.md says that the field is unused here, but the reply doesn't say when the units expire. Had staff waited, they'd have lasted the week.
2. **After a long outage, it's chance whose usage is free.** With 5,000 open sessions, the service was stopped for longer than the timeout, and each then reported. 1,823 were charged and stayed open, and 3,177 got 409. NOTES.md says that every one is refunded and refused, though it also says that a session is open until the job closes it.
3. **A name can look like a colleague's in the history.** An admin hired `roоt`, with a Cyrillic о, beside `root`. An entry's `by` is the name alone.
4. **Disabling the wrong person can't be undone.** No route enables an account, changes its role or resets its password, and hiring the same name again gets 409 `taken`.
