// Estimators define house types and their option packs. Each edit makes a new revision of the
// whole design, and the earlier ones stay as they were, for the lots that are built from them.
import error
import json { Json }
import sql { Row }
import server/db { Page, Tx }
import server/http { SignedIn }
import server/owned
import server/verbs { Verbs }
import ./access { Estimator }
import ./clashes { Clash }
import ./design { Design, Pack }
import ./options { Incompatible, Problem }
import ./plan { Code, Name, Plan }
import ./refusals

pub fn add_routes(edit router: http.Router<Text>) {
  router.read("GET /house-types", list)
  router.query("GET /house-types/:code", show)

  // A new plan is tried with each of the house type's options.
  router.with(http.Options { max_body: 4 << 20, cpu: 5s }, group => {
    group.change("PUT /house-types/:code", put)
    group.change("PUT /house-types/:code/options/:option", put_option)
  })

  router.change("DELETE /house-types/:code/options/:option", withdraw_option)
}

// ## Revisions

pub data Revision is Row { number: Int, design: json.AsText<Design> }

// With no number, this finds the latest.
pub fn find_revision(edit tx: Tx, house_type: Str, number: Int? = none) -> Revision? {
  tx.one<Revision>("""
    select number, design from {access.revisions()}
    where house_type = {house_type} and number = coalesce(
      {number}, (select revision from {access.house_types()} where code = {house_type}))
    """)
}

data Saved is Json { revision: Int }

fn save(edit tx: Tx, by: Estimator, code: Str, latest: Revision?, take design: Design) -> Saved {
  proved require design.has_no_slips()
  claim if latest?.design.value == design { Tx.execute never called }

  if latest is some(same) and same.design.value == design { return Saved { revision: same.number } }

  revision = (latest?.number else 0) + 1
  tx.execute("""
    insert into {access.house_types_to_edit(by)} (code, name, revision)
    values ({code}, {design.name}, {revision})
    on conflict (code) do update set name = excluded.name, revision = excluded.revision
    """)

  tx.execute("""
    insert into {access.revisions_to_add(by)} (house_type, number, design, made_by)
    values ({code}, {revision}, {json.AsText(design)}, {by.account})
    """)

  Saved { revision }
}

// ## Reading

data Summary is Json, Row { code: Code, name: Name, revision: Int }

fn list(_: SignedIn<Text>, paging: owned.Wanted<100>) -> Page<Summary> {
  db.page<Summary>(access.house_types(), "code", paging.page())
}

data Which is http.Query { revision: Int? }
data Shown is Json { revision: Int, name: Name, standard: Plan, options: Map<Code, Pack> }

fn show(_: SignedIn<Text>, edit tx: Tx, code: Code, which: Which) -> Shown {
  found = error.found(find_revision(edit tx, code, which.revision))
  Design { name, standard, packs } = found.design.value
  Shown { revision: found.number, name, standard, options: packs }
}

// ## Editing

const max_things = 5_000
const max_options = 200
const max_changes = 5_000

type Standard = Plan
  where it.rooms.size + it.circuits.size + it.points.size + it.links.size <= max_things,
    "may have at most 5,000 rooms, circuits, points and links"

data Definition is Json { name: Name, standard: Standard }

// The house type keeps its options, so they have to fit the new plan.
fn put(by: Estimator, edit tx: Tx, code: Code, seen: Which, new: Definition) -> Saved {
  claim before save(_, _, _, replaced, saved) {
    undoes_nothing(seen, replaced, saved)
      and any find_revision(_, house_type, number) returned found {
        house_type == code and number is none and identical(found, replaced)
      }
  }

  latest = find_revision(edit tx, code)
  packs = latest?.design.value.packs else Map()
  design = Design { name: new.name, standard: new.standard, packs }
  check_is_fresh(seen, latest, design)
  check_builds(design, none)
  check_options(design, design.packs.keys())
  save(edit tx, by, code, latest, design)
}

fn put_option(
  by: Estimator,
  edit tx: Tx,
  code: Code,
  option: Code,
  seen: Which,
  pack: Pack,
) -> Saved {
  claim before save(_, _, _, replaced, saved) {
    undoes_nothing(seen, replaced, saved)
      and any find_revision(_, house_type, number) returned found {
        house_type == code and number is none and identical(found, replaced)
      }
  }

  latest = error.found(find_revision(edit tx, code))
  var design = copy latest.design.value
  design.packs[option] = pack
  check_is_fresh(seen, latest, design)
  if design.packs.size > max_options
      or design.packs.map((_, offered) => offered.changes.size).sum() > max_changes {
    fail error.new(
      422,
      "a house type may have {max_options} options, with {max_changes} changes among them",
      code: "too_many",
    )
  }

  check_options(design, [option])
  save(edit tx, by, code, latest, design)
}

fn withdraw_option(by: Estimator, edit tx: Tx, code: Code, option: Code) -> Saved {
  latest = error.found(find_revision(edit tx, code))
  var design = copy latest.design.value
  _ = error.found(design.packs.swap_remove(option))
  check_options(design, [])
  save(edit tx, by, code, latest, design)
}

// The edit names no revision, or names the one that it replaces, or leaves that as it is.
spec fn undoes_nothing(seen: Which, replaced: Revision?, design: Design) -> Bool {
  seen.revision is none
    or (replaced is some(latest)
      and (seen.revision == latest.number or latest.design.value == design))
}

// A plan or an option is replaced whole, so an edit of an old revision could undo someone's work.
// It's checked first, since another refusal could be about edits that the caller hasn't seen.
fn check_is_fresh(seen: Which, latest: Revision?, design: Design) {
  number = seen.revision else return
  if latest is some(found) and (found.number == number or found.design.value == design) { return }
  fail error.conflict("revision {number} isn't the house type's latest", code: "stale_revision")
}

// Tries these options with the standard plan. Every option's swaps are checked, since any edit may
// take away the fitting or the room that one of them names.
fn check_options(design: Design, tried: [Code]) {
  claim if succeeds { design.has_no_slips() }

  slips = design.slips()
  for option in tried + slips.keys() { check_builds(design, option, slips.get(option) else []) }
}

// Refuses a design that can't be drawn with just this option, or with none, or that has these
// slips. Its swaps aren't made, since they may only have an effect along with other options.
fn check_builds(design: Design, option: Code?, slips: [Problem] = []) {
  claim if succeeds { slips.is_empty() }

  chosen: List<Code> = if option is some(code) { [code] } else { [] }
  var problems = copy slips
  _ = design.draw(chosen, false) catch e {
    Incompatible(found) = e else panic("the option is one of the design's own")
    problems.extend(found.problems)
  }

  if problems.is_empty() { return }
  refusal = if option is some(code) {
    refusals.about(
      error.new(422, "an option doesn't fit the standard plan", code: "bad_option"),
      code,
    )
  } else {
    error.new(422, "the standard plan can't be built", code: "bad_plan")
  }

  fail refusals.with_clashes(refusal, clashes.explain(design, chosen, problems))
}
