// Estimators add lots, and sales staff pick their options. Each change makes a new version of the
// lot, with its own copy of the house.
import error
import json { AsText, Json }
import sql { Row }
import server/db { Page, Tx }
import server/http { Created, SignedIn }
import server/owned
import server/verbs { Verbs }
import ./access { Estimator, Planner, Sales }
import ./clashes
import ./copies { Key }
import ./design { BuiltHouse, Design, NotOffered }
import ./house_types
import ./offers { Occasion, Packs, SavedPacks }
import ./plan { Code }
import ./problems { Incompatible }
import ./refusals

pub fn add_routes(edit router: http.Router<Text>) {
  router.read("GET /lots", list)
  router.query("GET /lots/:lot", show)
  router.query("GET /lots/:lot/versions", list_versions)
  router.change("POST /lots", add)

  // Each newer option is tried with the lot's plan.
  router.with(http.Options { cpu: 5s }, group => {
    group.change("PUT /lots/:lot/design", change_design)
    group.change("PUT /lots/:lot/options", choose_options)
  })
}

// A lot as of one version. Its options are sorted, so nothing shows the order they were chosen in.
pub data Lot is Json, Row {
  lot: Code,
  version: Int,
  house_type: Code,
  revision: Int,
  is_mirrored: Bool,
  options: List<Code>,
}

pub fn Lot.key(self) -> Key { Key { lot: @lot, version: @version } }

pub fn Lot.with_options(self, chosen: [Code]) -> Lot {
  claim result == Lot { ..self, options: result.options }
  claim every code: Code { result.options.has(code) == chosen.has(code) }
  claim result.options.strictly_sorted((a, b) => a < b)

  Lot { ..self, options: Set.of(chosen).into_list().sorted() }
}

// A house and its schedule are made from the Lot alone, so neither can depend on the order.
pub proof fn order_is_forgotten(lot: Lot, a: [Code], b: [Code]) {
  require every code: Code { a.has(code) == b.has(code) }
  claim lot.with_options(a) == lot.with_options(b)

  same_members_sorted(lot.with_options(a).options, lot.with_options(b).options, (x, y) => x < y)
}

// ## Reading

fn latest_versions() -> sql.Rows<Lot> {
  """
    select lot, version, house_type, revision, is_mirrored, options from {access.versions()}
    where (lot, version) in (select code, lot.version from {access.lots()})
    """
}

pub fn find(edit tx: Tx, lot: Str) -> Lot {
  error.found(tx.one<Lot>("select * from {latest_versions()} as latest where lot = {lot}"))
}

fn list(_: SignedIn<Text>, paging: owned.Wanted<100>) -> Page<Lot> {
  db.page<Lot>(latest_versions(), "lot", paging.page())
}

fn show(_: SignedIn<Text>, edit tx: Tx, lot: Code) -> Lot { find(edit tx, lot) }

data Version is Json, Row {
  version: Int,
  house_type: Code,
  revision: Int,
  is_mirrored: Bool,
  options: List<Code>,
  made_by: Int,
  made_at: Moment,
}

fn list_versions(
  _: SignedIn<Text>,
  edit tx: Tx,
  lot: Code,
  paging: owned.Wanted<100>,
) -> Page<Version> {
  _ = find(edit tx, lot)
  versions: sql.Rows<Version> = """
    select version, house_type, revision, is_mirrored, options, made_by, made_at
    from {access.versions()} where lot = {lot}
    """

  tx.page<Version>(versions, "version", paging.page())
}

// ## Making versions

// Returns the house that the lot would have next and its newer options, or refuses the request and
// explains why.
pub fn build(edit tx: Tx, occasion: Occasion, lot: Lot) -> (BuiltHouse, Packs) {
  claim if succeeds {
    (house, newer) = result
    any house_types.find_revision(_, house_type, number) returned some(saved) {
      design = offers.extend(saved.design.value, newer)
      house_type == lot.house_type
        and number == lot.revision
        and design.build(lot.options, lot.is_mirrored) returns built
        and identical(house, built)
        and any offers.find(_, why, wanted, own) returned offer {
          why == occasion
            and wanted == lot
            and identical(own, saved.design.value)
            and identical(newer, offer.pick(own, lot.options))
        }
    }
  }

  revision = house_types.require_revision(edit tx, lot.house_type, lot.revision)
  own = take revision.design.value
  on_offer = offers.find(edit tx, occasion, lot, own)
  newer = on_offer.pick(own, lot.options)
  design = offers.extend(own, newer)
  built = design.build(lot.options, lot.is_mirrored) catch e {
    match e {
      NotOffered(missing) => fail on_offer.refusal(missing.option, lot.revision)
      Incompatible(found) => fail refusals.with_clashes(
        error.conflict("these options can't be built together", code: "clash"),
        clashes.explain(design, lot.options, found.problems),
      )
    }
  }

  (built, newer)
}

data Saved is Json { version: Int }

fn save(edit tx: Tx, by: Planner, lot: Lot, occasion: Occasion) -> Saved {
  claim before copies.save(_, _, key, new) {
    key == Key { lot: lot.lot, version: lot.version }
      and any build(_, why, asked) returned (house, _) {
        why == occasion and asked == lot and identical(new, house)
      }
  }

  claim if succeeds { copies.save returned _ }

  (built, newer) = build(edit tx, occasion, lot)
  tx.execute("""
    insert into {access.lots_to_edit(by)} (code, version) values ({lot.lot}, {lot.version})
    on conflict (code) do update set version = excluded.version
    """)

  tx.execute("""
    insert into {access.versions_to_add(by)}
      (lot, version, house_type, revision, is_mirrored, options, newer_options, made_by)
    values ({lot.lot}, {lot.version}, {lot.house_type}, {lot.revision}, {lot.is_mirrored},
      {lot.options}::text[], {AsText(SavedPacks(newer))}, {by.account})
    """)

  copies.save(edit tx, by, lot.key(), built)
  Saved { version: lot.version }
}

// `seen` is the version that the caller was looking at. If someone has changed the lot since, this
// could undo their work, so it's refused.
fn revise(
  edit tx: Tx,
  by: Planner,
  seen: Int,
  current: Lot,
  wanted: Lot,
  occasion: Occasion,
) -> Saved {
  if wanted == current { return Saved { version: current.version } }
  if seen != current.version {
    fail error.conflict("the lot is now at version {current.version}", code: "stale_version")
  }

  save(edit tx, by, Lot { ..wanted, version: current.version + 1 }, occasion)
}

data NewLot is Json { lot: Code, house_type: Code, is_mirrored: Bool }

fn add(by: Estimator, edit tx: Tx, new: NewLot) -> Created<Saved> {
  claim before save(_, _, saved) {
    saved.lot == new.lot and saved.version == 1 and saved.options.is_empty()
  }

  if tx.one<Int>("select version from {access.lots()} where code = {new.lot}") is not none {
    fail error.conflict("there's already a lot with that code", code: "lot_exists")
  }

  latest = house_types.require_revision(edit tx, new.house_type)
  first = Lot {
    lot: new.lot,
    version: 1,
    house_type: new.house_type,
    revision: latest.number,
    is_mirrored: new.is_mirrored,
    options: [],
  }

  Created(save(edit tx, by.as_planner(), first, :new_lot))
}

data NewDesign is Json { version: Int, house_type: Code, revision: Int, is_mirrored: Bool }

// The buyer's options are kept, so the new design has to offer them, or fit the newer ones.
fn change_design(by: Estimator, edit tx: Tx, lot: Code, new: NewDesign) -> Saved {
  claim before save(_, _, saved, occasion) {
    any find(_, code) returned found {
      code == lot
        and occasion == :new_design(found)
        and found.version == new.version
        and saved.version == found.version + 1
        and saved == Lot {
          ..found,
          version: saved.version,
          house_type: new.house_type,
          revision: new.revision,
          is_mirrored: new.is_mirrored,
        }
    }
  }

  current = find(edit tx, lot)
  NewDesign { version, house_type, revision, is_mirrored } = new
  wanted = Lot { ..current, house_type, revision, is_mirrored }
  revise(edit tx, by.as_planner(), version, current, wanted, :new_design(current))
}

// The whole list is sent at once, since two options may only go together if there's a third.
data Choice is Json { version: Int, options: List<Code> }

fn choose_options(by: Sales, edit tx: Tx, lot: Code, choice: Choice) -> Saved {
  // Sales staff write to the same tables as estimators, but can't change a lot's design.
  claim before save(_, _, saved, occasion) {
    any find(_, code) returned found {
      code == lot
        and occasion == :choice(found)
        and found.version == choice.version
        and saved.version == found.version + 1
        and saved == Lot { ..found.with_options(choice.options), version: saved.version }
    }
  }

  current = find(edit tx, lot)
  wanted = current.with_options(choice.options)
  revise(edit tx, by.as_planner(), choice.version, current, wanted, :choice(current))
}
