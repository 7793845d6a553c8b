stet 55 sha384:26ddffcae810c9e652173bd82c143449b901fbec22662ef3d37be99e9c436ea6b13803723d2f2c6d0cbd96cded67af8a

// All that this program may access.
limits src/main.stet
  may listen on ($HOST or 127.0.0.1):($PORT or 8080)
  may connect to $DATABASE_URL

  // One file says which rows a statement can reach.
  only src/access may use server/tables

  // The history needs the name of whoever is calling, and this can read anyone's.
  only src/access may use server/members_sql.member_names

  // One module changes a subscriber's units. It needs the opt-out to name a group by its key.
  only src/ledger may use server/db_group, db.unchecked, src/access.buckets_to_edit, src/access.own_sessions
  only src/ledger may use src/access.sessions_for_job, src/access.sessions_to_credit
  only src/ledger may use src/access.buckets_to_unretire
  only src/ledger may use src/history.add
  only src/timeouts may use src/access.session_timeouts, src/ledger.lock_for_timeout
