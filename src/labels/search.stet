// Finds the best place for one label, among those that are already on the disc.
part of labels

// How far a label may go from its owner, in millimeters, the most that its place may cost, and the
// most of that which may be for what it lies on.
table Effort | reach: F64       | budget: F64          | covering: F64 {
  modest     | 18.0             | 25.0                 | 25.0
  far        | 2.0 * sky_radius | Ink.writing.covering | 25.0
  utmost     | 2.0 * sky_radius | Ink.writing.covering | Ink.writing.covering
}

// In millimeters. Pieces of writing any closer would merge.
const word_gap = 0.4

// `landmarks` are the dots that a star's line would seem to end at, if it went under one.
// `too_wide` has the narrowest name that found no room, by the square millimeters that its owner is
// drawn in. All of them count, since what's in the way of one figure may be part of its neighbor.
type Room {
  ink: InkMap,
  figures: FigureMap,
  landmarks: List<Spot>,
  labels: List<Label> = [],
  too_wide: Map<(Kind, Effort, List<(Int, Int)>), F64> = Map(),
}

// Any new label answers the request.
spec fn adds_only(request: Request, before: [Label], after: [Label], figures: FigureMap) -> Bool {
  every label in after {
    (any earlier in before { identical(earlier, label) })
      or (label.words == request.words
        and label.kind == request.subject.kind()
        and if request.subject is :figure(figure) { is_clear_for(figure, label, figures) })
  }
}

// A large catalog has thousands of names that can't fit, so a search that's failed isn't repeated.
fn Room.offer(edit self, request: Request, spots: [Spot], effort: Effort = :modest) {
  claim if are_apart(old @labels) { are_apart(@labels) }
  claim every label in old @labels { is_printed(label.words, label.kind, @labels) }
  claim adds_only(request, old @labels, @labels, @figures)

  own = spots[request.owner.first..request.owner.end]
  origin = (request.subject.kind(), effort, own.map(spot => spot.point.square(1.0)))
  width = lettering.width(request.words, request.subject.kind().size)
  if @too_wide.get(origin) is some(failed) and width >= failed { return }

  // A star's name whose best place nearby would mislead may go as far as it needs to.
  var found = @find(request, request.subject.kind().size, spots, effort, may_mislead: true)
  if found?.leader is some(line) and @misleads(request, line) {
    found = @find(request, request.subject.kind().size, spots, :far)
  }

  match found {
    some(label) => @add(label)
    none => @too_wide[origin] = width
  }
}

// Words get a line that misleads only if they have no other place. If they fit nowhere in the sky,
// they're set smaller until they do.
fn Room.insist(edit self, request: Request, spots: [Spot]) {
  claim if are_apart(old @labels) { are_apart(@labels) }
  claim every label in old @labels { is_printed(label.words, label.kind, @labels) }
  claim adds_only(request, old @labels, @labels, @figures)
  claim is_printed(request.words, request.subject.kind(), @labels)

  var size = request.subject.kind().size
  loop {
    found = @find(request, size, spots, :utmost)
      else @find(request, size, spots, :utmost, may_mislead: true)
    if found is some(label) { return @add(label) }
    size *= 0.8
  }
}

fn Room.add(edit self, take label: Label) {
  @ink.add_writing(label.area)
  if label.leader is some(leader) { @ink.add_leader(leader.from, leader.to) }
  @labels.push(label)
}

// The label is clear of the others, and either has a line to its owner or is plainly that owner's.
spec fn is_fit_for(label: Label, request: Request, spots: [Spot], others: [Label]) -> Bool {
  label.words == request.words
    and label.kind == request.subject.kind()
    and (every other in others { not other.area.overlaps(label.area) })
    and match label.leader {
      some(line) => identical(line.to, request.owner.anchor.point)
        or any point in request.owner.ends { identical(line.to, point) }
      none => request.owner.is_plain(label.area, spots)
    }
}

// Tries ever wider rings around the owner, and returns the place that costs least. Each ring starts
// on the side away from the pole, so of equal places, the one below the owner wins.
fn Room.find(
  self,
  request: Request,
  size: F64,
  spots: [Spot],
  effort: Effort,
  may_mislead: Bool = false,
) -> Label? {
  claim if result is some(label) { is_fit_for(label, request, spots, @labels) }
  claim if result is some(label) and request.subject is :figure(figure) {
    is_clear_for(figure, label, @figures)
  }

  (width, height) = (lettering.width(request.words, size) + word_gap, lettering.height(size))
  anchor = request.owner.anchor
  outward = anchor.point.turn().to_radians()
  (sine, cosine) = (outward.sin(), outward.cos())

  var best: Label? = none, lowest = effort.budget
  for (distance, offset) in rings {
    if distance > effort.reach or distance - request.standoff >= lowest { break }
    travel = (distance - request.standoff).abs()
    middle = Point {
      x: anchor.point.x + offset.x * cosine - offset.y * sine,
      y: anchor.point.y + offset.x * sine + offset.y * cosine,
    }

    // On a full disc, this is the quick way out.
    allowance = min(effort.covering, lowest - travel)
    if not middle.is_within(sky_radius, plane.center) or @ink.at(middle).covering >= allowance {
      continue
    }

    area = footprint.at(middle, width, height) else continue
    if area.is_within(anchor.radius + 0.1, anchor.point) { continue }
    if request.subject is :figure(figure) and @figures.is_across_another(figure, area) { continue }
    var cost = travel + (@ink.cost_of_covering(area, allowance) else continue)
    var leader: Leader? = none
    if not request.owner.is_plain(area, spots) {
      (line, line_cost) = @join(request, area, effort) else continue
      leader = line
      cost += line_cost
      if cost >= lowest or (not may_mislead and @misleads(request, line)) { continue }
      if request.owner.is_screened(line.from, spots) { cost += screened_cost }
    }

    if cost < lowest and not @labels.any(other => other.is_in_the_way(area)) {
      best = Label { words: request.words, kind: request.subject.kind(), size, area, leader }
      lowest = cost
    }
  }

  best
}

// Nothing may lie on other writing, or on a figure's leader. The ink map is too coarse to be sure.
fn Label.is_in_the_way(self, area: Footprint) -> Bool {
  @area.overlaps(area)
    or (@kind == :figure and @leader is some(line) and area.is_crossed(line.from, line.to))
}

// Each place that a label may have, nearest first, as its distance and offset from the owner.
const rings: List<(F64, Point)> = make_rings()

fn make_rings() -> List<(F64, Point)> {
  var places = List<(F64, Point)>(), distance = 1.4
  while distance <= Effort.utmost.reach {
    count = 4 * max((1.3 * distance).round().to_int() else panic("it's small"), 6)
    for at in 0..count {
      angle = (360.0 * F64(at) / F64(count)).to_radians()
      places.push((distance, Point { x: distance * angle.sin(), y: distance * angle.cos() }))
    }

    distance += (0.1 * distance).clamp(0.3, 2.0)
  }

  places
}
