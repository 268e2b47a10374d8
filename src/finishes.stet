// Swaps the fittings of a house that already has all of its other changes.
import ./options { Target }
import ./plan { Code, House, Name, Point }

// The fitting that a swap gives, and the option that it's in.
pub data Finish { option: Code, fitting: Name }

// `finishes` has the option that swapped each point, if any did.
pub data Finished { house: House, finishes: Map<Code, Code> }

fn winner(swaps: Map<Target, Finish>, point: Point) -> Finish? {
  swaps.get(Target { fitting: point.fitting, room: point.at.room })
    else swaps.get(Target { fitting: point.fitting, room: none })
}

// Each point is looked up as it was drawn, so one swap's result never feeds another.
pub fn apply(drawn: House, swaps: Map<Target, Finish>) -> Finished {
  var house = copy drawn, finishes = Map<Code, Code>()
  for code, point in drawn.plan.points {
    finish = winner(swaps, point) else continue
    house.refit(code, finish.fitting)
    finishes[code] = finish.option
  }

  Finished { house, finishes }
}
