// The tables, against which every statement in the program is checked.
import server/api_keys_sql
import server/db
import server/idempotency_sql
import server/members_sql
import server/session_sql

// The people who log in: the installer and the technicians.
pub const accounts: members_sql.Accounts = members_sql.Accounts {}

pub type Migrations {}

// At startup the server runs any of these that it hasn't run before. To change a table, add a step
// at the end, and never edit one that has run.
pub Migrations is db.Schema {
  steps = [
    db.app_id("9c3960bc7a53efa0"),
    members_sql.create_table,
    session_sql.create_table,
    idempotency_sql.create_table,
    db.step(
      "create_device",
      """
        create table device (
          id bigserial primary key,
          name text not null unique,
          kind text not null check (kind in ('source', 'monitor')));
        create index device_by_kind on device (kind, id)
        """,
    ),
    api_keys_sql.create_table,
    // A whole set is one row, so that replacing it is one write.
    db.step(
      "create_capability_set",
      """
        create table capability_set (
          device_id bigint primary key references device on delete cascade,
          modes jsonb not null,
          accepts_reduced_blanking boolean not null,
          max_pixel_clock_khz bigint not null check (max_pixel_clock_khz > 0),
          registered_at timestamptz not null)
        """,
    ),
    db.step(
      "create_saved_search",
      """
        create table saved_search (
          member_id text not null references st_member on delete cascade,
          name text not null,
          filter_text text not null,
          primary key (member_id, name))
        """,
    ),
    // The keys to `device` don't cascade, so a device can't be deleted while a feed names it.
    db.step(
      "create_feed",
      """
        create table feed (
          id bigserial primary key,
          name text not null unique,
          source_id bigint not null references device,
          max_pixel_clock_khz bigint check (max_pixel_clock_khz > 0));
        create index feed_by_source on feed (source_id);
        create table feed_monitor (
          feed_id bigint not null references feed on delete cascade,
          place bigint not null,
          monitor_id bigint not null references device,
          max_pixel_clock_khz bigint check (max_pixel_clock_khz > 0),
          primary key (feed_id, place),
          unique (monitor_id, feed_id))
        """,
    ),
    // It has no keys to `device`, so it doesn't keep a device from being removed. It hangs on its
    // feed's first output, which every replacement deletes. So a build from before this step, which
    // may run during a deploy or after a rollback, can't leave an outdated one behind.
    db.step(
      "create_earlier_patch",
      """
        create table earlier_patch (
          feed_id bigint primary key,
          name text not null,
          source_id bigint not null,
          max_pixel_clock_khz bigint check (max_pixel_clock_khz > 0),
          monitors jsonb not null,
          first_place bigint not null default 0 check (first_place = 0),
          foreign key (feed_id, first_place) references feed_monitor on delete cascade)
        """,
    ),
  ]
}
