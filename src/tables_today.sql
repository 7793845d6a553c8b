-- The program's tables and their rules, as the migrations in database.stet have left them. This is
-- for reading, and the server never runs it. tables_today.tests checks that it has the same
-- columns, constraints, indexes and rules' names as a migrated database.
--
-- A "Rule" is one of db_rules', which the database checks at each commit. The libraries' tables,
-- which hold staff, logins, API keys, kept replies, locks and jobs, are left out.

create table plan (name text primary key, slice_cap bigint not null check (slice_cap > 0));

create table subscriber (id text primary key, plan text not null references plan);

create table gateway (id bigserial primary key, name text not null unique);

-- Units that expire together, which a purchase or a credit added.
--
-- Rule bucket_matches_reservations: `reserved` is the total that sessions hold in it.
-- Rule bucket_matches_charges: `consumed` is its total in bucket_charge.
-- Rule withdrawn_bucket_gives_nothing: once it's withdrawn it stays so, and what sessions hold in
--   it can be consumed or refunded, but nothing more is taken from it or put back.
-- Rule new_bucket_is_bought_or_credited: a new one has a purchase or a credit in the history.
create table bucket (
  id bigserial primary key,
  subscriber_id text not null references subscriber,
  size bigint not null,
  reserved bigint not null,
  consumed bigint not null,
  loaded_at timestamptz not null default now(),
  expires_at timestamptz not null,
  is_retired boolean not null default false,  -- See ledger/retirement.stet.
  reference text,                             -- This names the payment.
  withdrawn_at timestamptz,
  unique (subscriber_id, id),
  constraint bucket_is_within_size
    check (reserved >= 0 and consumed >= 0 and reserved + consumed <= size),
  constraint retired_bucket_is_not_held check (not is_retired or reserved = 0));

-- No two buckets have the same reference, apart from those that were withdrawn.
create unique index bucket_by_reference on bucket (reference)
  where reference is not null and withdrawn_at is null;

create index bucket_by_subscriber on bucket (subscriber_id, is_retired, id);
create index retired_bucket_with_units on bucket (subscriber_id, expires_at)
  where is_retired and withdrawn_at is null and consumed < size;

-- Rule session_matches_reservations: `used` is `overrun` plus what its reservations consumed, and
--   once it's closed they hold nothing.
create table data_session (
  id bigserial primary key,
  subscriber_id text not null references subscriber,
  gateway_id bigint not null references gateway,
  state text not null default 'open' check (state in ('open', 'ended', 'timed_out')),
  used bigint not null default 0,                                       -- The last reported total.
  overrun bigint not null default 0 check (overrun between 0 and used), -- What nothing paid for.
  opened_at timestamptz not null default now(),
  times_out_at timestamptz check ((times_out_at is not null) = (state = 'open')),
  closed_at timestamptz check ((closed_at is null) = (state = 'open')),
  unique (subscriber_id, id));

create index data_session_by_timeout on data_session (times_out_at, id)
  where times_out_at is not null;
create index data_session_by_date on data_session (opened_at, id);
create index data_session_by_state on data_session (state, opened_at, id);
create index data_session_by_subscriber on data_session (subscriber_id, opened_at, id);

-- What has become of the units that one session has had from one bucket. Of those consumed, `extra`
-- were charged without a grant, and `credited` were given back by staff. Of those credited,
-- `restored` went back to this bucket, and the rest to new ones.
create table reservation (
  subscriber_id text not null,
  session_id bigint not null,
  bucket_id bigint not null,
  reserved bigint not null check (reserved >= 0),
  consumed bigint not null check (consumed >= 0),
  refunded bigint not null check (refunded >= 0),
  extra bigint not null default 0 check (extra between 0 and consumed),
  credited bigint not null default 0 check (credited between 0 and consumed),
  restored bigint not null default 0 check (restored between 0 and credited),
  primary key (session_id, bucket_id),
  foreign key (subscriber_id, session_id) references data_session (subscriber_id, id),
  foreign key (subscriber_id, bucket_id) references bucket (subscriber_id, id));

create index held_reservation_by_bucket on reservation (bucket_id) where reserved > 0;
create index credited_reservation_by_session on reservation (session_id) where credited > 0;

-- For each bucket, the total of its reservations' `consumed` less their `restored`. The trigger
-- keep_bucket_charge on reservation keeps it, and the program never writes here.
create table bucket_charge (bucket_id bigint primary key, units bigint not null);

-- Each purchase, credit, withdrawal and correction.
--
-- Rule history_is_not_changed: no entry is updated.
-- Rule history_is_not_erased: no entry is deleted.
-- Rule credits_match_reservations: when a credit is entered, its session's entries add up to what
--   its reservations were credited.
create table history (
  id bigserial primary key,
  subscriber_id text not null references subscriber,
  kind text not null check (kind in ('purchase', 'credit', 'withdrawal', 'correction')),
  at timestamptz not null,
  by text,  -- A purchase from before there was a history has none.
  units bigint not null check (units >= 0),
  bucket_id bigint check (bucket_id is not null or kind = 'credit'),  -- A credit's is one it made.
  reference text check (reference is null or kind = 'purchase'),
  reason text check ((reason is null) = (kind = 'purchase')),
  session_id bigint check ((session_id is not null) = (kind = 'credit')),
  old_size bigint check ((old_size is not null) = (kind = 'correction')),
  foreign key (subscriber_id, bucket_id) references bucket (subscriber_id, id),
  foreign key (subscriber_id, session_id) references data_session (subscriber_id, id));

-- This one index keeps two rules, by the value of its `case`:
-- - At most one entry made a bucket. It's a purchase or a credit, for which the `case` is false.
-- - At most one entry withdrew it, for which the `case` is true.
-- For a correction the `case` is null, and nulls never clash, so a bucket can have any number.
create unique index history_once_for_bucket
  on history (bucket_id, (case when kind <> 'correction' then kind = 'withdrawal' end));

create index history_by_subscriber on history (subscriber_id, id);
create index history_by_session on history (session_id) where session_id is not null;

-- It has one row at most. See older_replies.stet.
create table older_replies (until timestamptz not null);
