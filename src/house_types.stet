// Estimators define house types and their option packs. Each edit makes a new revision of the
// whole design, and the earlier ones stay as they were, for the lots that are built from them.
import error
import json { Json }
import sql { Row }
import server/db { Page, Tx }
import server/http { SignedIn }
import server/owned
import server/verbs { Verbs }
import ./access { Estimator }
import ./clashes { Clash }
import ./design { Design, Pack }
import ./plan { Code, Name, Plan }
import ./problems { Incompatible, Problem }
import ./refusals

pub fn add_routes(edit router: http.Router<Text>) {
  router.read("GET /house-types", list)
  router.query("GET /house-types/:code", show)

  // A new plan is tried with each of the house type's options.
  router.with(http.Options { max_body: 4 << 20, cpu: 5s }, group => {
    group.change("PUT /house-types/:code", put)
    group.change("PUT /house-types/:code/options/:option", put_option)
  })

  router.change("DELETE /house-types/:code/options/:option", withdraw_option)
}

// ## Revisions

pub data Revision is Row { number: Int, design: json.AsText<Design> }

// With no number, this finds the latest.
pub fn find_revision(edit tx: Tx, house_type: Str, number: Int? = none) -> Revision? {
  tx.one<Revision>("""
    select number, design from {access.revisions()}
    where house_type = {house_type} and number = coalesce(
      {number}, (select revision from {access.house_types()} where code = {house_type}))
    """)
}

// The same, for a design that a lot is to be built from.
pub fn require_revision(edit tx: Tx, house_type: Str, number: Int? = none) -> Revision {
  find_revision(edit tx, house_type, number)
    else fail error.new(422, "there's no such house type or revision", code: "no_such_design")
}

data Saved is Json { revision: Int }

fn save(edit tx: Tx, by: Estimator, code: Str, latest: Revision?, take design: Design) -> Saved {
  proved require design.has_no_slips()
  claim if latest?.design.value == design { Tx.execute never called }

  if latest is some(same) and same.design.value == design { return Saved { revision: same.number } }

  revision = (latest?.number else 0) + 1
  tx.execute("""
    insert into {access.house_types_to_edit(by)} (code, name, revision)
    values ({code}, {design.name}, {revision})
    on conflict (code) do update set name = excluded.name, revision = excluded.revision
    """)

  tx.execute("""
    insert into {access.revisions_to_add(by)} (house_type, number, design, made_by)
    values ({code}, {revision}, {json.AsText(design)}, {by.account})
    """)

  Saved { revision }
}

// ## Reading

data Summary is Json, Row { code: Code, name: Name, revision: Int }

fn list(_: SignedIn<Text>, paging: owned.Wanted<100>) -> Page<Summary> {
  db.page<Summary>(access.house_types(), "code", paging.page())
}

// The revision to show, which is the latest if none is named.
data ToShow is http.Query { revision: Int? }

data Shown is Json { revision: Int, name: Name, standard: Plan, options: Map<Code, Pack> }

fn show(_: SignedIn<Text>, edit tx: Tx, code: Code, wanted: ToShow) -> Shown {
  found = error.found(find_revision(edit tx, code, wanted.revision))
  Design { name, standard, packs } = found.design.value
  Shown { revision: found.number, name, standard, options: packs }
}

// ## Editing

const max_things = 5_000
const max_options = 200
const max_changes = 5_000

type Standard = Plan
  where it.rooms.size + it.circuits.size + it.points.size + it.links.size <= max_things,
    "may have at most 5,000 rooms, circuits, points and links"

data Definition is Json { name: Name, standard: Standard }

// The revision that an estimator read before they made their edit, if they say.
data Seen is http.Query { revision: Int? }

type Edit = set_plan(Definition) | set_option(Code, Pack) | withdraw(Code)

fn put(by: Estimator, edit tx: Tx, code: Code, seen: Seen, take new: Definition) -> Saved {
  claim before save(_, _, _, replaced, design) { undoes_nothing(code, seen, replaced, design) }

  revise(edit tx, by, code, seen, :set_plan(new))
}

fn put_option(
  by: Estimator,
  edit tx: Tx,
  code: Code,
  option: Code,
  seen: Seen,
  take pack: Pack,
) -> Saved {
  claim before save(_, _, _, replaced, design) { undoes_nothing(code, seen, replaced, design) }

  revise(edit tx, by, code, seen, :set_option(option, pack))
}

fn withdraw_option(by: Estimator, edit tx: Tx, code: Code, option: Code) -> Saved {
  revise(edit tx, by, code, Seen { revision: none }, :withdraw(option))
}

// The edit replaces what was read as the house type's latest revision. It names that one or none,
// or else leaves it as it is.
spec fn undoes_nothing(code: Code, seen: Seen, replaced: Revision?, design: Design) -> Bool {
  (any find_revision(_, house_type, number) returned found {
    house_type == code and number is none and identical(found, replaced)
  })
    and (seen.revision is none
      or (replaced is some(latest)
        and (seen.revision == latest.number or latest.design.value == design)))
}

fn revise(edit tx: Tx, by: Estimator, code: Code, seen: Seen, asked: Edit) -> Saved {
  latest = find_revision(edit tx, code)
  design = asked.applied_to(latest)
  check_is_fresh(seen, latest, design)
  asked.check(design)
  save(edit tx, by, code, latest, design)
}

// Only a plan can start a new house type. One that's there already keeps its options.
fn Edit.applied_to(self, latest: Revision?) -> Design {
  match self {
    :set_plan(new) => Design {
      name: new.name,
      standard: new.standard,
      packs: latest?.design.value.packs else Map(),
    }
    :set_option(option, pack) => {
      var design: Design = error.found(latest?.design.value)
      design.packs[option] = pack
      design
    }
    :withdraw(option) => {
      var design: Design = error.found(latest?.design.value)
      _ = error.found(design.packs.swap_remove(option))
      design
    }
  }
}

// ## Checking an edit

// A plan or an option is replaced whole, so an edit of an old revision could undo someone's work.
// It's checked first, since another refusal could be about edits that the caller hasn't seen.
fn check_is_fresh(seen: Seen, latest: Revision?, design: Design) {
  number = seen.revision else return
  if latest is some(found) and (found.number == number or found.design.value == design) { return }
  fail error.conflict("revision {number} isn't the house type's latest", code: "stale_revision")
}

// Checks whatever this edit could have broken in the design that it made.
fn Edit.check(self, design: Design) {
  claim if succeeds { design.has_no_slips() }

  match self {
    :set_plan(_) => {
      check_plan(design)
      check_options(design, design.packs.keys())
    }
    :set_option(option, _) => {
      check_option_limits(design)
      check_options(design, [option])
    }
    :withdraw(_) => check_options(design, [])
  }
}

fn check_option_limits(design: Design) {
  if design.packs.size > max_options
      or design.packs.map((_, offered) => offered.changes.size).sum() > max_changes {
    fail error.new(
      422,
      "a house type may have {max_options} options, with {max_changes} changes among them",
      code: "too_many",
    )
  }
}

fn check_plan(design: Design) {
  problems = drawing_problems(design, [])
  if problems.is_empty() { return }
  fail refusals.with_clashes(
    error.new(422, "the standard plan can't be built", code: "bad_plan"),
    clashes.explain(design, [], problems),
  )
}

// Tries each of these options alone with the standard plan. Every option's swaps are checked for
// slips, since any edit may take away the fitting or the room that one of them names.
fn check_options(design: Design, tried: [Code]) {
  claim if succeeds { design.has_no_slips() }

  slips = design.slips()
  for option in tried + slips.keys() {
    problems = (slips.get(option) else []) + drawing_problems(design, [option])
    if not problems.is_empty() { fail bad_option(design, option, problems) }
  }
}

fn bad_option(design: Design, option: Code, problems: [Problem]) -> error.Error {
  refusal = error.new(422, "an option doesn't fit the standard plan", code: "bad_option")
  refusals.with_clashes(
    refusals.about(refusal, option),
    clashes.explain(design, [option], problems),
  )
}

// No swaps are made, since they may only have an effect along with other options.
fn drawing_problems(design: Design, chosen: [Code]) -> List<Problem> {
  _ = design.draw(chosen, false) catch e {
    Incompatible(found) = e else panic("the option is one of the design's own")
    return found.problems
  }

  []
}
