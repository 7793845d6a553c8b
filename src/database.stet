// The migrations that make the tables. Every statement in the program is checked against them. To
// learn what the tables and their rules are today, read tables_today.sql instead.
import server/api_keys_sql
import server/db
import server/db_group
import server/db_rules
import server/idempotency_sql
import server/jobs_sql
import server/members_sql
import server/session_sql

pub type Migrations {}

// At startup the server runs any of these that it hasn't run before. To change a table, add a step
// at the end, and bring tables_today.sql up to date. Never edit a step that has run.
pub Migrations is db.Schema {
  steps = [
    db.app_id("21d1de98a1e9b91a"),
    members_sql.create_table,
    session_sql.create_table,
    idempotency_sql.create_table,
    db.step(
      "create_plan",
      "create table plan (name text primary key, slice_cap bigint not null check (slice_cap > 0))",
    ),
    db.step(
      "create_subscriber",
      "create table subscriber (id text primary key, plan text not null references plan)",
    ),
    db_group.create_table,
    db.step(
      "create_bucket",
      """
        create table bucket (
          id bigserial primary key,
          subscriber_id text not null references subscriber,
          size bigint not null,
          reserved bigint not null,
          consumed bigint not null,
          loaded_at timestamptz not null default now(),
          expires_at timestamptz not null,
          is_retired boolean not null default false,
          unique (subscriber_id, id),
          constraint bucket_is_within_size
            check (reserved >= 0 and consumed >= 0 and reserved + consumed <= size),
          constraint retired_bucket_is_not_held check (not is_retired or reserved = 0));
        create index bucket_by_subscriber on bucket (subscriber_id, is_retired, id)
        """,
    ),
    api_keys_sql.create_table,
    db.step(
      "create_gateway",
      "create table gateway (id bigserial primary key, name text not null unique)",
    ),
    db.step(
      "create_data_session",
      """
        create table data_session (
          id bigserial primary key,
          subscriber_id text not null references subscriber,
          gateway_id bigint not null references gateway,
          state text not null default 'open' check (state in ('open', 'ended', 'timed_out')),
          used bigint not null default 0,
          overrun bigint not null default 0 check (overrun between 0 and used),
          opened_at timestamptz not null default now(),
          times_out_at timestamptz check ((times_out_at is not null) = (state = 'open')),
          closed_at timestamptz check ((closed_at is null) = (state = 'open')),
          unique (subscriber_id, id));
        create table reservation (
          subscriber_id text not null,
          session_id bigint not null,
          bucket_id bigint not null,
          reserved bigint not null check (reserved >= 0),
          consumed bigint not null check (consumed >= 0),
          refunded bigint not null check (refunded >= 0),
          primary key (session_id, bucket_id),
          foreign key (subscriber_id, session_id) references data_session (subscriber_id, id),
          foreign key (subscriber_id, bucket_id) references bucket (subscriber_id, id));
        create index held_reservation_by_bucket on reservation (bucket_id) where reserved > 0
        """,
    ),
    // The proofs are about one session at a time. This ties all of them to their buckets.
    db_rules.always(
      "bucket_matches_reservations",
      "bucket",
      """
        reserved = (
          select coalesce(sum(reservation.reserved), 0) from reservation
          where reservation.bucket_id = bucket.id and reservation.reserved > 0)
        """,
    ),
    jobs_sql.create_calls_table,
    db.step(
      "index_session_timeouts",
      """
        create index data_session_by_timeout on data_session (times_out_at, id)
        where times_out_at is not null
        """,
    ),
    db.step(
      "index_session_searches",
      """
        create index data_session_by_date on data_session (opened_at, id);
        create index data_session_by_state on data_session (state, opened_at, id);
        create index data_session_by_subscriber on data_session (subscriber_id, opened_at, id)
        """,
    ),
    // A rule that added up a bucket's charges would read every session that it has ever served, on
    // each call. So the database keeps their total itself, and the program never writes to it.
    // add_reservation_credited replaces the trigger and its function.
    db.step(
      "create_bucket_charge",
      """
        create table bucket_charge (bucket_id bigint primary key, units bigint not null);
        create function add_to_bucket_charge() returns trigger language plpgsql as $$
          begin
            insert into bucket_charge (bucket_id, units)
            select bucket_id, sum(units)
            from (values (new.bucket_id, new.consumed), (old.bucket_id, -old.consumed))
              as change (bucket_id, units)
            where units <> 0 group by bucket_id
            on conflict (bucket_id) do update set units = bucket_charge.units + excluded.units;
            return null;
          end $$;
        create trigger keep_bucket_charge
          after insert or delete or update of bucket_id, consumed on reservation
          for each row execute function add_to_bucket_charge();
        insert into bucket_charge select bucket_id, sum(consumed) from reservation group by bucket_id
        """,
    ).ignorable(),
    db_rules.always(
      "bucket_matches_charges",
      "bucket",
      "consumed = (select coalesce(sum(units), 0) from bucket_charge where bucket_id = bucket.id)",
    ).ignorable(),
    // Its charges and overrun add up to what it reported, and once it's closed it holds nothing.
    db_rules.always(
      "session_matches_reservations",
      "data_session",
      """
        (select data_session.used = data_session.overrun + coalesce(sum(reservation.consumed), 0)
            and (data_session.state = 'open' or coalesce(sum(reservation.reserved), 0) = 0)
          from reservation where reservation.session_id = data_session.id)
        """,
    ).ignorable(),
    // This isn't ignorable, since an older build would show these units as granted.
    db.step(
      "add_reservation_extra",
      """
        alter table reservation
        add column extra bigint not null default 0 check (extra between 0 and consumed)
        """,
    ),
    // A gateway's replies used to be kept under its API key, for a day. See older_replies.stet.
    db.step(
      "create_older_replies",
      """
        create table older_replies (until timestamptz not null);
        insert into older_replies select now() + interval '24 hours'
        where exists (select from data_session)
        """,
    ),
    // The buckets that are already there were all purchases. An older build would leave its own
    // out. add_correction replaces the check on `kind`, and the index history_once_for_bucket.
    db.step(
      "create_history",
      """
        create table history (
          id bigserial primary key,
          subscriber_id text not null references subscriber,
          kind text not null check (kind in ('purchase', 'credit', 'withdrawal')),
          at timestamptz not null,
          by text,
          units bigint not null check (units >= 0),
          bucket_id bigint check (bucket_id is not null or kind = 'credit'),
          foreign key (subscriber_id, bucket_id) references bucket (subscriber_id, id));
        insert into history (subscriber_id, kind, at, units, bucket_id)
          select subscriber_id, 'purchase', loaded_at, size, id from bucket order by loaded_at, id;
        create index history_by_subscriber on history (subscriber_id, id);
        create unique index history_once_for_bucket on history (bucket_id, (kind = 'withdrawal'))
        """,
    ).block_rollback(),
    // This is dropped below, where new_bucket_is_bought_or_credited takes its place.
    db_rules.on_insert(
      "new_bucket_is_in_history",
      "bucket",
      "exists (select from history where bucket_id = new.id and kind <> 'withdrawal')",
    ),
    db_rules.on_update("history_is_not_changed", "history", "false"),
    db_rules.on_delete("history_is_not_erased", "history", "false"),
    // add_withdrawal replaces the index.
    db.step(
      "add_reference",
      """
        alter table bucket add column reference text;
        alter table history add column reference text check (reference is null or kind = 'purchase');
        create unique index bucket_by_reference on bucket (reference) where reference is not null
        """,
    ),
    // Withdrawing a bucket frees its reference. An older build would go on granting from it.
    db.step(
      "add_withdrawal",
      """
        alter table bucket add column withdrawn_at timestamptz;
        alter table history add column reason text check ((reason is null) = (kind = 'purchase'));
        drop index bucket_by_reference;
        create unique index bucket_by_reference on bucket (reference)
        where reference is not null and withdrawn_at is null
        """,
    ).block_rollback(),
    // What sessions still hold in it can be consumed or refunded, and that's all.
    db_rules.on_update(
      "withdrawn_bucket_gives_nothing",
      "bucket",
      """
        old.withdrawn_at is null or (new.withdrawn_at = old.withdrawn_at
          and new.consumed >= old.consumed
          and new.reserved + new.consumed <= old.reserved + old.consumed)
        """,
    ),
    // Units that a credit puts back in their bucket stop counting as its charges. An older build
    // would find that the session had been charged more than the bucket had given.
    db.step(
      "add_reservation_credited",
      """
        alter table reservation
          add column credited bigint not null default 0 check (credited between 0 and consumed),
          add column restored bigint not null default 0 check (restored between 0 and credited);
        create or replace function add_to_bucket_charge() returns trigger language plpgsql as $$
          begin
            insert into bucket_charge (bucket_id, units)
            select bucket_id, sum(units)
            from (values (new.bucket_id, new.consumed - new.restored),
              (old.bucket_id, old.restored - old.consumed)) as change (bucket_id, units)
            where units <> 0 group by bucket_id
            on conflict (bucket_id) do update set units = bucket_charge.units + excluded.units;
            return null;
          end $$;
        create or replace trigger keep_bucket_charge
          after insert or delete or update of bucket_id, consumed, restored on reservation
          for each row execute function add_to_bucket_charge()
        """,
    ).block_rollback(),
    db.step(
      "add_history_session",
      """
        alter table history
          add column session_id bigint check ((session_id is not null) = (kind = 'credit')),
          add foreign key (subscriber_id, session_id) references data_session (subscriber_id, id);
        create index history_by_session on history (session_id) where session_id is not null
        """,
    ),
    db.step(
      "index_credited_reservations",
      "create index credited_reservation_by_session on reservation (session_id) where credited > 0",
    ),
    db_rules.on_insert(
      "credits_match_reservations",
      "history",
      """
        (select coalesce(sum(units), 0) from history where session_id = new.session_id)
          = (select coalesce(sum(credited), 0) from reservation where session_id = new.session_id)
        """,
    ),
    // The index allows a bucket one entry that made it, for which the `case` is false, and one that
    // withdrew it, for which it's true. It's null for a correction, so there can be any number of
    // those. An older build would fail to list a history that has one.
    db.step(
      "add_correction",
      """
        alter table history
          drop constraint history_kind_check,
          add constraint history_kind_check
            check (kind in ('purchase', 'credit', 'withdrawal', 'correction')),
          add column old_size bigint check ((old_size is not null) = (kind = 'correction'));
        drop index history_once_for_bucket;
        create unique index history_once_for_bucket
          on history (bucket_id, (case when kind <> 'correction' then kind = 'withdrawal' end))
        """,
    ).block_rollback(),
    // new_bucket_is_in_history would take a correction for the entry that made the bucket.
    db_rules.on_insert(
      "new_bucket_is_bought_or_credited",
      "bucket",
      "exists (select from history where bucket_id = new.id and kind in ('purchase', 'credit'))",
    ),
    db_rules.drop("new_bucket_is_in_history"),
    // Each change looks here for buckets that are live again because the clock was set back.
    db.step(
      "index_retired_buckets_with_units",
      """
        create index concurrently if not exists retired_bucket_with_units
        on bucket (subscriber_id, expires_at)
        where is_retired and withdrawn_at is null and consumed < size
        """,
    ),
  ]
}
