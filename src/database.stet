// The tables.
import server/db
import server/db_rules
import server/idempotency_sql

pub type Migrations {}

// A row's `xmin` is the transaction that wrote it. A savepoint has its own, so don't save a version
// inside one. This is part of some steps below, so it can't be edited either.
const is_in_new_version: Literal = """
  exists (
    select 1 from lot_version
    where lot = new.lot and version = new.version and xmin = new.xmin)
  """

// At startup the server runs any of these that it hasn't run before. To change a table, add a step
// at the end, and never edit one that has run.
pub Migrations is db.Schema {
  steps = [
    // Another app has another id, so neither starts on the other's database.
    db.app_id("173dbdbb96920029"),
    idempotency_sql.create_table,
    db.step(
      "create_account",
      """
        create table account (
          id bigserial primary key,
          name text not null,
          role text not null,
          token_hash bytea unique);
        insert into account (name, role) values ('admin', 'admin')
        """,
    ),
    db.step(
      "create_house_type",
      """
        create table house_type (
          code text primary key,
          name text not null,
          revision bigint not null);
        create table revision (
          house_type text not null references house_type,
          number bigint not null,
          design jsonb not null,
          made_by bigint not null references account,
          made_at timestamptz not null default now(),
          primary key (house_type, number))
        """,
    ),

    // Each version of a lot has its own copy of the house. Every key in that copy starts with the
    // lot and the version, so none of its rows can refer to another house's.
    db.step(
      "create_lot",
      """
        create table lot (
          code text primary key,
          version bigint not null);
        create table lot_version (
          lot text not null references lot,
          version bigint not null,
          house_type text not null,
          revision bigint not null,
          is_mirrored boolean not null,
          options text[] not null,
          made_by bigint not null references account,
          made_at timestamptz not null default now(),
          primary key (lot, version),
          foreign key (house_type, revision) references revision);
        create table lot_room (
          lot text not null,
          version bigint not null,
          code text not null,
          name text not null,
          floor integer not null,
          primary key (lot, version, code),
          foreign key (lot, version) references lot_version);
        create table lot_circuit (
          lot text not null,
          version bigint not null,
          code text not null,
          name text not null,
          amps integer not null,
          primary key (lot, version, code),
          foreign key (lot, version) references lot_version);
        create table lot_point (
          lot text not null,
          version bigint not null,
          code text not null,
          kind text not null,
          fitting text not null,
          circuit text not null,
          room text not null,
          side text not null,
          side_mm integer not null,
          front_mm integer not null,
          height_mm integer not null,
          option text,
          primary key (lot, version, code),
          foreign key (lot, version, circuit) references lot_circuit,
          foreign key (lot, version, room) references lot_room);
        create table lot_link (
          lot text not null,
          version bigint not null,
          light text not null,
          switch text not null,
          primary key (lot, version, light, switch),
          foreign key (lot, version, light) references lot_point,
          foreign key (lot, version, switch) references lot_point)
        """,
    ),
    db_rules.always(
      "light_has_a_switch",
      "lot_point",
      """
        kind <> 'light' or exists (
          select 1 from lot_link
          where lot = lot_point.lot and version = lot_point.version and light = lot_point.code)
        """,
    ),

    // An installed point has no key to a version's copy, since it has to outlast being left out.
    db.step(
      "create_site",
      """
        create table site (
          lot text primary key references lot,
          awaited_rooms text[] not null);
        create table installed_point (
          lot text not null references site,
          code text not null,
          kind text not null,
          fitting text not null,
          floor integer not null,
          room text not null,
          side text not null,
          side_mm integer not null,
          front_mm integer not null,
          height_mm integer not null,
          circuit text not null,
          amps integer not null,
          linked text[] not null,
          version bigint not null,
          done_by bigint not null references account,
          done_at timestamptz not null default now(),
          primary key (lot, code));
        create table finished_rework (
          id bigserial primary key,
          lot text not null references site,
          point text not null,
          action text not null,
          was jsonb,
          was_version bigint,
          now jsonb,
          version bigint not null,
          done_by bigint not null references account,
          done_at timestamptz not null default now());
        create index finished_rework_by_lot on finished_rework (lot, id);
        create index finished_rework_by_point on finished_rework (lot, point, was_version)
        """,
    ),
    db_rules.on_update("installed_point_is_not_edited", "installed_point", "false"),
    db_rules.on_delete(
      "installed_point_needs_rework",
      "installed_point",
      """
        exists (
          select 1 from finished_rework
          where lot = old.lot and point = old.code and was_version = old.version)
        """,
    ),

    // History is only ever added to.
    db_rules.on_update("revision_is_not_edited", "revision", "false"),
    db_rules.on_delete("revision_is_kept", "revision", "false"),
    db_rules.on_update("lot_version_is_not_edited", "lot_version", "false"),
    db_rules.on_delete("lot_version_is_kept", "lot_version", "false"),
    db_rules.on_update("lot_room_is_not_edited", "lot_room", "false"),
    db_rules.on_delete("lot_room_is_kept", "lot_room", "false"),
    db_rules.on_update("lot_circuit_is_not_edited", "lot_circuit", "false"),
    db_rules.on_delete("lot_circuit_is_kept", "lot_circuit", "false"),
    db_rules.on_update("lot_point_is_not_edited", "lot_point", "false"),
    db_rules.on_delete("lot_point_is_kept", "lot_point", "false"),
    db_rules.on_update("lot_link_is_not_edited", "lot_link", "false"),
    db_rules.on_delete("lot_link_is_kept", "lot_link", "false"),
    db_rules.on_update("finished_rework_is_not_edited", "finished_rework", "false"),
    db_rules.on_delete("finished_rework_is_kept", "finished_rework", "false"),

    // Adding a row to a saved copy would change a lot's schedule too.
    db_rules.on_insert("lot_room_comes_with_its_version", "lot_room", is_in_new_version),
    db_rules.on_insert("lot_circuit_comes_with_its_version", "lot_circuit", is_in_new_version),
    db_rules.on_insert("lot_point_comes_with_its_version", "lot_point", is_in_new_version),
    db_rules.on_insert("lot_link_comes_with_its_version", "lot_link", is_in_new_version),

    // So would pointing a lot at an older copy, or having a wired room await cables again.
    db_rules.always(
      "lot_is_at_its_latest_version",
      "lot",
      "version = (select max(version) from lot_version where lot_version.lot = lot.code)",
    ),
    db_rules.on_update(
      "wired_room_stays_wired",
      "site",
      "new.lot = old.lot and new.awaited_rooms <@ old.awaited_rooms",
    ),
    db_rules.on_delete("site_is_kept", "site", "false"),

    // Without this, a link from an outlet would count as a light's switch.
    db_rules.on_insert(
      "link_joins_a_switch_to_a_light",
      "lot_link",
      """
        exists (
          select 1 from lot_point
          where lot = new.lot and version = new.version and code = new.switch and kind = 'switch')
        and exists (
          select 1 from lot_point
          where lot = new.lot and version = new.version and code = new.light and kind = 'light')
        """,
    ),

    // The first admin's token is a setting, and a stored one would outlast a change to that.
    db.step(
      "first_admin_has_no_stored_token",
      """
        update account set token_hash = null where id = 1;
        alter table account add constraint first_admin_has_no_stored_token
          check (id <> 1 or token_hash is null)
        """,
    ),

    // A point can be put back by the version that it was taken out from, and then the earlier
    // record mustn't count. Numbers from one sequence show which came first.
    db.step(
      "number_installed_points",
      """
        alter table installed_point
          add column id bigint not null default nextval('finished_rework_id_seq')
        """,
    ),
    db_rules.on_delete(
      "installed_point_goes_with_its_rework",
      "installed_point",
      """
        exists (
          select 1 from finished_rework
          where lot = old.lot and point = old.code and was_version = old.version and id > old.id)
        """,
    ),
    db_rules.drop("installed_point_needs_rework"),

    // A room's cables are work on a point that they find on record, though its row stays as it is.
    db.step(
      "create_confirmed_point",
      """
        create table confirmed_point (
          lot text not null references site,
          point text not null,
          version bigint not null,
          primary key (lot, point),
          foreign key (lot, version, point) references lot_point)
        """,
    ),

    // Earlier cables only left their version on the points that they added. Those are the ones that
    // no sign-off put in, and any that has since been reworked is the `was` of that record.
    db.step(
      "confirm_earlier_cables",
      """
        with history as (
          select lot, point, was->'at'->>'room' as room, was_version as version, action, id
          from finished_rework
          union all
          select lot, code, room, version, null, null from installed_point
        ), traced as (
          select *, lag(action) over (partition by lot, point order by id nulls last) as last_action
          from history
        ), cabled as (
          select lot, point, room, version from traced
          where version is not null and (last_action is null or last_action = 'remove')
        ), found as (
          select lot, code as point, version from lot_point
          where (lot, version, room) in (select lot, version, room from cabled)
          except
          select lot, point, version from cabled
        )
        insert into confirmed_point (lot, point, version)
        select lot, point, max(version) from found group by lot, point
        """,
    ),
    db_rules.on_update(
      "confirmed_point_never_goes_back",
      "confirmed_point",
      "new.lot = old.lot and new.point = old.point and new.version >= old.version",
    ),
    db_rules.on_delete("confirmed_point_is_kept", "confirmed_point", "false"),

    // An installed point has no such column, since a change of finish alone isn't rework.
    db.step("add_finish", "alter table lot_point add column finish text"),

    // A version has its own copy of each option that its revision lacks, as it was when it was
    // sold.
    db.step(
      "add_newer_options",
      "alter table lot_version add column newer_options jsonb not null default '\{}'",
    ),

    // It's null in the rows of earlier builds, which can't be edited.
    db.step("add_reported_in", "alter table installed_point add column reported_in bigint"),
  ]
}
