// Reads a schedule or a preview as a client would, without the server's own types.
import json
import server/scenarios { Reply }
import ./requests { schedule }

pub data Place is json.Json { room: Text, side: Text, side_mm: Int, front_mm: Int, height_mm: Int }

// How a point is wired. A rework item's `was` and `now` have just this.
pub data Wiring is json.Json {
  kind: Text,
  fitting: Text,
  floor: Int,
  at: Place,
  circuit: Text,
  amps: Int,
  linked: List<Text>,
}

pub data Entry { wiring: Wiring, option: Text?, finish: Text?, status: Text }

// `to_undo` has the `was` of the rework items.
pub data Printout {
  rooms: Set<Text> = Set(),
  points: Map<Text, Entry> = Map(),
  to_undo: Map<Text, Wiring> = Map(),
}

pub fn printout(sheet: Reply) -> Printout {
  var found = Printout {}
  page = json.parse(sheet.body)
  for room in page.at("rooms").items() {
    expect found.rooms.add(room.at("code").text())
    for point in room.at("points").items() {
      found.points[point.at("code").text()] = Entry {
        wiring: point.decode<Wiring>(),
        option: point.at("option").opt_text(),
        finish: point.at("finish").opt_text(),
        status: point.at("status").text(),
      }
    }
  }

  for item in page.at("rework").items() {
    if item.at("action").text() == "add" { continue }
    found.to_undo[item.at("point").text()] = item.at("was").decode<Wiring>()
  }

  found
}

pub fn points_of(lot: Str) -> Map<Text, Entry> { printout(schedule(lot)).points }

// Returns each rework item as its action and its point.
pub fn rework(sheet: Reply) -> List<Text> {
  List.filled_by(sheet.int_at("rework.size"), i => {
    "{sheet.text_at("rework.{i}.action")} {sheet.text_at("rework.{i}.point")}"
  })
}
