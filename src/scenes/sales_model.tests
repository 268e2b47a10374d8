// Histories of edits and sales, run against a model of what's on sale.
// Each option adds an outlet with its own code, and each edit gives that or the standard kettle a
// new fitting. So a schedule shows which edit of each one the lot has. They're all on one circuit,
// whose amps `rerate` changes.
import server/scenarios { Reply }
import /src/main
import /src/plan { Amps, Name }
import ./helpers/draws { ExtraOutlet, Lag }
import ./helpers/outcomes { expect_refused }
import ./helpers/printouts { printout }
import ./helpers/requests {
  change_design, choose, offer, preview, redraw, schedule, wire, withdraw,
}
import ./helpers/setups { outlet, with_cottage_lot }

with main

// `redraw` gives the standard kettle a new fitting, and `move` takes the lot to a recent revision.
type Sale =
  | define(ExtraOutlet)
  | withdraw(ExtraOutlet)
  | redraw
  | rerate
  | toggle(ExtraOutlet)
  | choose(Set<ExtraOutlet>)
  | move(Lag)

type Sales = List<Sale> where it.size <= 30

// Each kitchen outlet's fitting, by its code.
type Fittings = Map<Text, Text>

data ModelRevision { fittings: Fittings, amps: Amps }

// `house`, `revision` and `version` are those of lot a.
data ModelShop {
  revisions: List<ModelRevision>,
  house: Fittings,
  revision: Int = 1,
  version: Int = 1,
}

fn ModelShop.latest(self) -> ModelRevision { @revisions[@revisions.size - 1] }
fn ModelShop.own(self) -> ModelRevision { @revisions[@revision - 1] }
fn ModelShop.chosen(self) -> List<Text> { @house.keys().filter(code => code != "kettle") }

// Takes each point from the first of these that has it, and checks the reply to that change.
fn ModelShop.rebuild(edit self, chosen: [Text], sources: [Fittings], reply: Reply) {
  var house: Fittings = Map()
  for code in chosen.sorted() + ["kettle"] {
    source = sources.first_where(found => found.has(code))
      else return expect_refused(reply, :not_offered, about: code)
    house[code] = source[code]
  }

  @house = house
  @version = reply.int_at("version")
}

fn ModelShop.choose(edit self, chosen: [Text]) {
  trial = preview("a", chosen)
  reply = choose("a", @version, chosen)
  if reply.status() == 200 {
    expect reply.int_at("version") == @version + Int(chosen.sorted() != @chosen().sorted())
    sheet = schedule("a")
    for part in ["circuits", "rooms", "rework"] {
      expect trial.json_at(part) == sheet.json_at(part)
    }
  } else {
    expect trial.status() == reply.status() and trial.body == reply.body
  }

  on_sale: Fittings = if @own().amps == @latest().amps { @latest().fittings } else { Map() }
  @rebuild(chosen, [@house, @own().fittings, on_sale], reply)
}

fn ModelShop.move_to(edit self, revision: Int) {
  newer = @house.filter((code, _) => not @own().fittings.has(code))
  reply = change_design("a", @version, revision, is_mirrored: @version % 2 == 1)
  @rebuild(@chosen(), [@revisions[revision - 1].fittings, newer], reply)
  if reply.status() == 200 { @revision = revision }
}

fn ModelShop.follow(edit self, sale: Sale) {
  fitting: Name = "model {@revisions.size}"
  var next = @latest()
  match sale {
    :define(extra) => {
      offer(extra.name, [:add_point(outlet(extra.name, fitting, "kitchen"))])
      next.fittings[extra.name] = fitting
    }
    :withdraw(extra) => if next.fittings.swap_remove(extra.name) is not none {
      withdraw(extra.name)
    }
    :redraw => {
      redraw(plan => plan.points["kettle"].fitting = fitting)
      next.fittings["kettle"] = fitting
    }
    :rerate => {
      next.amps = if next.amps == 20 { 40 } else { 20 }
      redraw(plan => plan.circuits["power"].amps = next.amps)
    }
    :toggle(extra) => {
      var wanted = Set.of(@chosen())
      if not wanted.add(extra.name) { wanted.swap_remove(extra.name) }
      @choose(wanted.keys())
    }
    :choose(extras) => @choose(extras.map(extra => "{extra}"))
    :move(lag) => @move_to(max(@revisions.size - lag, 1))
  }

  if next != @latest() { @revisions.push(next) }
}

test "a lot has each older or newer option as it was sold, and a preview agrees" (sales: Sales) {
  set_time_limit(5m)
  with_cottage_lot([], () => {
    expect wire("a", 1, ["kitchen"]).status() == 200
    standard: Fittings = Map.of_pairs([("kettle", "Double")])
    var shop = ModelShop {
      revisions: [ModelRevision { fittings: standard, amps: 20 }],
      house: standard,
    }

    opening: List<Sale> = [:define(:oven), :move(0), :define(:tv), :toggle(:tv)]
    for sale in opening + sales {
      shop.follow(sale)
      sheet = schedule("a")
      expect sheet.int_at("lot.version") == shop.version
      expect sheet.int_at("lot.revision") == shop.revision
      outlets = printout(sheet).points.filter((_, entry) => entry.wiring.at.room == "kitchen")
      expect Map.of_pairs(outlets.map((code, entry) => (code, entry.wiring.fitting))) == shop.house
    }
  })
}
