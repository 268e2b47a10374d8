// Swaps the fittings of a house that already has all of its other changes.
import ./options { Target }
import ./plan { Code, House, Name, Plan, Point }

// The fitting that a swap gives, and the option that it's in.
pub data Finish { option: Code, fitting: Name }

// `finishes` has the option that swapped each point, if any did.
pub data Finished { house: House, finishes: Map<Code, Code> }

fn winner(swaps: Map<Target, Finish>, point: Point) -> Finish? {
  swaps.get(Target { fitting: point.fitting, room: point.at.room })
    else swaps.get(Target { fitting: point.fitting, room: none })
}

pub spec fn differ_only_in_fittings(a: Plan, b: Plan) -> Bool {
  identical(b, Plan { ..a, points: b.points })
    and (every code: Code { a.points.has(code) == b.points.has(code) })
    and every code, point in a.points {
      b.points.get(code) is some(other) and other == Point { ..point, fitting: other.fitting }
    }
}

// Each point is looked up as it was drawn, so one swap's result never feeds another.
pub fn apply(drawn: House, swaps: Map<Target, Finish>) -> Finished {
  claim differ_only_in_fittings(drawn.plan, result.house.plan)
  claim every code, _ in result.finishes { drawn.plan.points.has(code) }
  claim every code, point in drawn.plan.points {
    result.finishes.get(code) == winner(swaps, point)?.option
      and result.house.plan.points.get(code)?.fitting
        == (winner(swaps, point)?.fitting else point.fitting)
  }

  var house = copy drawn, finishes = Map<Code, Code>()
  for code, point in drawn.plan.points {
    invariant every done, was in drawn.plan.points {
      if not _rest.has(done) and winner(swaps, was) is some(won) {
        finishes.get(done) == won.option
          and house.plan.points.get(done) == Point { ..was, fitting: won.fitting }
      } else {
        not finishes.has(done) and house.plan.points.get(done) == was
      }
    }

    finish = winner(swaps, point) else continue
    house.refit(code, finish.fitting)
    finishes[code] = finish.option
  }

  Finished { house, finishes }
}
