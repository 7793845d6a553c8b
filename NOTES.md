# Notes

## Open questions
- **What becomes of reserved units when their bucket expires?** Taken to the letter, "reserved plus consumed never exceed the units purchased in unexpired buckets" breaks whenever a used bucket expires. So an expired bucket drops out of both sides. The gateway is told to report by the first expiry among the units that it holds. That report is still charged to those units, since the data was used while they were good, and the rest of them go back to the expired bucket.
- **Who pays for usage beyond a grant?** Nobody. The report is accepted, the session's reserved units are consumed, and the rest is recorded as its `overrun`. Refusing the report would let the session time out and refund units that were really used.
- **Is the plan's cap for a grant or for a session?** For each grant. A session may ask for further slices, which add to what it holds.

## What must always hold
1. Nobody gets more data than they paid for: a subscriber's reserved plus consumed units never exceed the units purchased in unexpired buckets.
2. A grant is never larger than the slice requested, the plan's cap or the unreserved balance.
3. The units that expire soonest are reserved first, and expired ones are never granted.
4. Nobody loses units that they didn't use. When a session ends or times out, exactly its unused units go back to their own buckets, and no bucket goes below zero or above its purchase size.
5. A usage report for a closed session is refused and changes nothing.
6. Nobody is charged twice for the same usage, however often it's reported.
7. A gateway reaches only its own sessions, and only billing staff add units.
