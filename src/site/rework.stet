// Lists the rework that would make the walls match a schedule.
//
// Open rework isn't stored. It's the difference between the walls and the schedule, so no kind of
// change to a lot can forget to raise it, and undoing a change withdraws it.
part of site

pub type Action = add | move | alter | remove
pub Action is Json
pub Action is Row

// `was` is what's in the wall, and `now` is what the schedule wants.
pub data Item is Json { point: Label, action: Action, was: Line?, now: Line? }

// The point is installed and isn't wanted as it is, or it's missing from a room that's finished.
pub spec fn Site.needs_rework(self, point: Label, wanted: Map<Code, Line>) -> Bool {
  if @installed.get(point) is some(fitted) {
    wanted.get(point) != fitted.line
  } else {
    wanted.get(point) is some(line) and not @awaits(line.at.room)
  }
}

// The item says what's in the wall, what's wanted, and what would turn one into the other.
spec fn Item.is_accurate(self, site: Site, wanted: Map<Code, Line>) -> Bool {
  @was == site.installed.get(@point)?.line and @now == wanted.get(@point) and match @action {
    :add => @was is none and @now is not none
    :remove => @was is not none and @now is none
    :move => @was is some(from) and @now is some(to) and (from.floor, from.at) != (to.floor, to.at)
    :alter => @was is some(from) and @now is some(to) and (from.floor, from.at) == (to.floor, to.at)
  }
}

pub fn Site.rework_on(self, point: Label, wanted: Map<Code, Line>) -> Item? {
  claim (result is not none) == @needs_rework(point, wanted)
  claim if result is some(item) { item.point == point and item.is_accurate(self, wanted) }

  was = @line_of(point)
  now: Line? = copy wanted.get(point)
  action: Action = match (was, now) {
    (none, none) => return none
    (none, some(line)) => if @awaits(line.at.room) { return none } else { :add }
    (some(_), none) => :remove
    (some(from), some(to)) => {
      if from == to { return none }
      if from.at != to.at or from.floor != to.floor { :move } else { :alter }
    }
  }

  Item { point, action, was, now }
}

// Rework is listed where the point is now, or else where it's going.
fn Item.place(self) -> (Int, Text, Text) {
  line = @was else @now else panic("rework is on a point that's installed or wanted")
  (line.floor, line.at.room, @point)
}

fn Site.installed_or_wanted(self, wanted: Map<Code, Line>) -> List<Label> {
  claim every label, _ in @installed { result.has(label) }
  claim every point, _ in wanted { result.has(point) }
  claim result.all_distinct(label => label)

  missing = wanted.keys().filter(point => not @installed.has(point))
  @installed.keys() + missing.map(point => Label(point))
}

// Lists the rework, room by room.
pub fn Site.rework(self, wanted: Map<Code, Line>) -> List<Item> {
  // An installed point is on the schedule just as it is, or else it has an item.
  claim every point, fitted in @installed {
    wanted.get(point) == fitted.line or any item in result {
      item.point == point and item.was == fitted.line and item.now == wanted.get(point)
    }
  }

  // A point that's missing from a finished room isn't overlooked.
  claim every point, line in wanted {
    @installed.has(point)
      or @awaits(line.at.room)
      or any item in result { item.point == point and item.now == line }
  }

  // Nobody is sent to redo what's already right.
  claim every item in result { @line_of(item.point) != wanted.get(item.point) }

  // Nor is anyone paid twice, for one point or for what the first cables will cover.
  claim result.all_distinct(item => item.point)
  claim every item in result {
    @installed.has(item.point) or (item.now is some(line) and not @awaits(line.at.room))
  }

  claim every point, _ in wanted {
    @needs_rework(point, wanted) == any item in result { item.point == point }
  }

  claim every item in result { item.is_accurate(self, wanted) }
  claim every i in 1..result.size { result[i - 1].place() <= result[i].place() }

  points = @installed_or_wanted(wanted)
  proof items_are_distinct(self, wanted, points)
  points.filter_map(point => @rework_on(point, wanted)).sorted_by(item => item.place())
}

proof fn items_are_distinct(site: Site, wanted: Map<Code, Line>, points: [Label]) {
  require points.all_distinct(point => point)
  claim points.filter_map(point => site.rework_on(point, wanted)).all_distinct(item => item.point)
  claim every item in points.filter_map(point => site.rework_on(point, wanted)) {
    points.has(item.point)
  }

  if not points.is_empty() { items_are_distinct(site, wanted, points[..points.size - 1]) }
}

// If a switch and a light are joined or parted, each end that's installed needs rework.
pub proof fn new_switching_is_rework(site: Site, was: House, now: House, point: Code, other: Code) {
  require site.installed.has(point), site.line_of(point) == lines.of(was).get(point)
  require lines.are_linked(was.plan.links, point, other)
    != lines.are_linked(now.plan.links, point, other)
  claim site.needs_rework(point, lines.of(now))
}
