// The reasons that a house can't be built with some options. clashes.stet puts them into words.
import ./options { Change, Target, Thing }
import ./plan { Code, Fault, Name }

pub type Problem =
  // `options.combine` finds these.
  | misfit(Change)
  | overlap(Thing)
  | fault(Fault)
  // design/swaps.stet finds these.
  | unknown_fitting(Target)
  | unknown_room(fitting: Name, room: Code)
  | no_effect(option: Code)

pub data Incompatible { problems: List<Problem> }
