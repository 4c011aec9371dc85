// Finds the best place for one label, among those that are already on the disc.
part of labels

// How hard a search tries. `reach` is how far a label may go from its owner, in millimeters.
// `budget` is the most that its place may cost, and `covering` is the most of that which may be for
// what it lies on. ink.stet has those costs: 25 allows faint clutter, but no leader or bright dot.
//
// - `nearby` is the first try for writing that may be left off, which isn't worth a long line.
// - `far` is the second try for such writing. It may go anywhere, but still hides nothing.
// - `anywhere` is for writing that's promised, which lies on anything but writing if it has to.
// - `last_resort` is for a promised name that found no place. It differs only in `rules_for`.
table Search  | reach: F64       | budget: F64          | covering: F64 {
  nearby      | 18.0             | 25.0                 | 25.0
  far         | 2.0 * sky_radius | Ink.writing.covering | 25.0
  anywhere    | 2.0 * sky_radius | Ink.writing.covering | Ink.writing.covering
  last_resort | 2.0 * sky_radius | Ink.writing.covering | Ink.writing.covering
}

// In millimeters. Pieces of writing any closer would merge.
const word_gap = 0.4

// `landmarks` are the dots that a star's line would seem to end at, if it went under one.
// `too_wide` has the narrowest name that found no room, by the square millimeters that its owner is
// drawn in. All of them count, since what's in the way of one figure may be part of its neighbor.
type Room {
  ink: InkMap,
  figures: FigureMap,
  landmarks: List<Spot>,
  labels: List<Label> = [],
  too_wide: Map<(Kind, Search, List<(Int, Int)>), F64> = Map(),
}

// Any new label answers the request.
spec fn adds_only(request: Request, before: [Label], after: [Label], figures: FigureMap) -> Bool {
  every label in after {
    (any earlier in before { identical(earlier, label) })
      or (label.words == request.words
        and label.kind == request.subject.kind()
        and if request.subject is :figure(figure) { is_clear_for(figure, label, figures) })
  }
}

// A large catalog has thousands of names that can't fit, so a search that's failed isn't repeated.
fn Room.offer(edit self, request: Request, spots: [Spot], search: Search) {
  claim if are_apart(old @labels) { are_apart(@labels) }
  claim every label in old @labels { is_printed(label.words, label.kind, @labels) }
  claim adds_only(request, old @labels, @labels, @figures)

  kind = request.subject.kind()
  own = spots[request.owner.first..request.owner.end]
  origin = (kind, search, own.map(spot => spot.point.square(1.0)))
  width = lettering.width(request.words, kind.size)
  if @too_wide.get(origin) is some(failed) and width >= failed { return }

  // A star's name whose best place nearby would mislead may go as far as it needs to.
  var found = @find(request, kind.size, spots, search)
  if kind == :star
      and found?.leader is some(line)
      and owners.star_line_passes_under_landmark(line.from, request.owner.anchor, @landmarks) {
    found = @find(request, kind.size, spots, :far)
  }

  match found {
    some(label) => @add(label)
    none => @too_wide[origin] = width
  }
}

// Words get a line that misleads only if they have no other place. If they fit nowhere in the sky,
// they're set smaller until they do.
fn Room.insist(edit self, request: Request, spots: [Spot]) {
  claim if are_apart(old @labels) { are_apart(@labels) }
  claim every label in old @labels { is_printed(label.words, label.kind, @labels) }
  claim adds_only(request, old @labels, @labels, @figures)
  claim is_printed(request.words, request.subject.kind(), @labels)

  var size = request.subject.kind().size
  loop {
    found = @find(request, size, spots, :anywhere) else @find(request, size, spots, :last_resort)
    if found is some(label) { return @add(label) }
    size *= 0.8
  }
}

fn Room.add(edit self, take label: Label) {
  @ink.add_writing(label.area)
  if label.leader is some(leader) { @ink.add_leader(leader.from, leader.to) }
  @labels.push(label)
}

// The label is clear of the others, and either has a line to its owner or is plainly that owner's.
spec fn is_fit_for(label: Label, request: Request, spots: [Spot], others: [Label]) -> Bool {
  label.words == request.words
    and label.kind == request.subject.kind()
    and (every other in others { not other.area.overlaps(label.area) })
    and match label.leader {
      some(line) => identical(line.to, request.owner.anchor.point)
        or any point in request.owner.ends { identical(line.to, point) }
      none => request.owner.is_plain(label.area, spots)
    }
}

// Tries ever wider rings around the owner, and returns the place that costs least. Each ring starts
// on the side away from the pole, so of equal places, the one below the owner wins.
fn Room.find(self, request: Request, size: F64, spots: [Spot], search: Search) -> Label? {
  claim if result is some(label) { is_fit_for(label, request, spots, @labels) }
  claim if result is some(label) and request.subject is :figure(figure) {
    is_clear_for(figure, label, @figures)
  }

  (width, height) = (lettering.width(request.words, size) + word_gap, lettering.height(size))
  anchor = request.owner.anchor
  outward = anchor.point.turn().to_radians()
  (sine, cosine) = (outward.sin(), outward.cos())

  var best: Label? = none, lowest = search.budget
  for (distance, offset) in rings {
    if distance > search.reach or distance - request.standoff >= lowest { break }
    travel = (distance - request.standoff).abs()
    middle = Point {
      x: anchor.point.x + offset.x * cosine - offset.y * sine,
      y: anchor.point.y + offset.x * sine + offset.y * cosine,
    }

    allowance = min(search.covering, lowest - travel)
    (area, covering) = @space_at(middle, width, height, request, allowance) else continue
    (leader, cost) = @join(area, request, spots, search, travel + covering, lowest) else continue
    if cost < lowest and @is_free(area) {
      best = Label { words: request.words, kind: request.subject.kind(), size, area, leader }
      lowest = cost
    }
  }

  best
}

// Returns the area that the words would take up here, and the cost of what they'd cover. Returns
// none if they may not lie here, or if that would cost the allowance or more. It's inline for
// speed, since it runs for every place on every ring.
inline fn Room.space_at(
  self,
  middle: Point,
  width: F64,
  height: F64,
  request: Request,
  allowance: F64,
) -> (Footprint, F64)? {
  // On a full disc, this is the quick way out.
  if not middle.is_within(sky_radius, plane.center) or @ink.at(middle).covering >= allowance {
    return none
  }

  (area, anchor) = (try footprint.at(middle, width, height), request.owner.anchor)
  if area.is_within(anchor.radius + 0.1, anchor.point) { return none }
  if request.subject is :figure(own) and @figures.is_across_another(own, area) { return none }
  (area, try @ink.cost_of_covering(area, allowance))
}

// Nothing may lie on other writing, or on a figure's leader. The ink map is too coarse to be sure.
// This looks at every label, so only a place that would be the best so far gets it.
fn Room.is_free(self, area: Footprint) -> Bool {
  not @labels.any(other => other.area.overlaps(area) or other.has_figure_leader_through(area))
}

// Each place that a label may have, nearest first, as its distance and offset from the owner.
const rings: List<(F64, Point)> = make_rings()

fn make_rings() -> List<(F64, Point)> {
  var places = List<(F64, Point)>(), distance = 1.4
  while distance <= Search.anywhere.reach {
    count = 4 * max((1.3 * distance).round().to_int() else panic("it's small"), 6)
    for at in 0..count {
      angle = (360.0 * F64(at) / F64(count)).to_radians()
      places.push((distance, Point { x: distance * angle.sin(), y: distance * angle.cos() }))
    }

    distance += (0.1 * distance).clamp(0.3, 2.0)
  }

  places
}
