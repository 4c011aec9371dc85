// Finds room on the star disc for the names of figures and bright stars, and the targets' numbers.

import unicode
import ./chart { Chart, Dot }
import ./figure_map { FigureMap }
import ./footprint { Footprint }
import ./ink { Ink, InkMap }
import ./lettering
import ./marks
import ./owners { Owner, Spot }
import ./plane { Point }
import ./projection { sky_radius }
import ./sky { Magnitude }
import ./targets { Entry }

// The words are centered on their footprint. The leader is a thin line from them to their owner.
pub data Label { words: Text, kind: Kind, size: F64, area: Footprint, leader: Leader? }

pub type Leader { pub readonly from: Point, pub readonly to: Point }
  claim not owners.passes_under_hub(@from, @to)

// Sizes are in millimeters.
pub table Kind | size: F64 {
  figure       | 2.5
  star         | 1.9
  target       | 2.0
}

const faintest_named: Magnitude = 2000

// A name can't be taken for that of a fainter star than this, so it may lie near or across one.
const faintest_avoided: Magnitude = 4000

// This many of the brightest names are always printed, unless they have more letters than this.
const names_promised = 20
const most_letters = 20

// How far a label may go from its owner, in millimeters, the most that its place may cost, and the
// most of that which may be for what it lies on.
table Effort | reach: F64       | budget: F64          | covering: F64 {
  modest     | 18.0             | 25.0                 | 25.0
  far        | 2.0 * sky_radius | Ink.writing.covering | 25.0
  utmost     | 2.0 * sky_radius | Ink.writing.covering | Ink.writing.covering
}

// In millimeters. A shorter leader couldn't be seen, and pieces of writing any closer would merge.
const shortest_leader = 1.0
const word_gap = 0.4

// A label would move this many millimeters to do without a leader.
const leader_cost = 3.0

// A label would sooner go far than have its leader go under the dot next to its owner.
const screened_cost = Effort.modest.budget

// What a label is for. A figure is known by its index among the chart's drawings.
type Subject = figure(Int) | star | target

table Subject.kind(self) -> Kind {
  :figure(_) => :figure
  :star      => :star
  :target    => :target
}

// `standoff` is how far from the owner the label would best be.
data Request { words: Text, subject: Subject, owner: Owner, standoff: F64 = 0.0 }

// `landmarks` are the dots that a star's line would seem to end at, if it went under one.
// `too_wide` has the narrowest name that found no room, by the square millimeters that its owner is
// drawn in. All of them count, since what's in the way of one figure may be part of its neighbor.
type Room {
  ink: InkMap,
  figures: FigureMap,
  landmarks: List<Spot>,
  labels: List<Label> = [],
  too_wide: Map<(Kind, Effort, List<(Int, Int)>), F64> = Map(),
}

spec fn are_apart(labels: [Label]) -> Bool {
  every later in 0..labels.size {
    every earlier in 0..later { not labels[earlier].area.overlaps(labels[later].area) }
  }
}

spec fn is_printed(words: Str, kind: Kind, labels: [Label]) -> Bool {
  any label in labels { label.words == words and label.kind == kind }
}

// As this figure's name, the label lies across no other, and its line goes under no other's star.
spec fn is_clear_for(figure: Int, label: Label, figures: FigureMap) -> Bool {
  not figures.is_across_another(figure, label.area)
    and if label.leader is some(line) { not figures.is_under_another(figure, line.from, line.to) }
}

spec fn are_clear_of_other_figures(
  labels: [Label],
  drawings: [chart.Drawing],
  figures: FigureMap,
) -> Bool {
  every label in labels {
    if label.kind == :figure {
      any at, drawing in drawings {
        drawing.name == label.words and is_clear_for(at, label, figures)
      }
    }
  }
}

spec fn qualifies(dot: Dot) -> Bool { dot.name.size > 0 and dot.magnitude <= 2000 }

// How many of the dots before this one qualify for a name. A chart has the brightest first.
spec fn rank_of(at: Int, dots: [Dot]) -> Int {
  require 0 <= at <= dots.size

  dots[..at].count(dot => qualifies(dot))
}

// The names that are promised choose first, since a number fits in a smaller gap. The numbers are
// next, those of heaps last. Then figures and the other stars take what room is left near them.
// Last, the figures that found none look farther away, so that they take no other name's place.
pub fn place(plotted: Chart, entries: [Entry] = []) -> List<Label> {
  claim are_apart(result)
  claim are_clear_of_other_figures(result, plotted.drawings, FigureMap(plotted.drawings))
  claim every entry in entries { is_printed(number_of(entry), :target, result) }
  claim every at, dot in plotted.dots {
    if qualifies(dot) and rank_of(at, plotted.dots) < 20 and letters_in(dot.name) <= 20 {
      is_printed(dot.name, :star, result)
    }
  }

  spots = spots_of(entries, plotted.dots)
  (promised_names, other_names) = star_names(plotted.dots, spots, entries.size)
  promised = promised_names + target_numbers(entries, spots).sorted_by(number => number.standoff)
  (figure_spots, figure_owners) = owners.of_figures(plotted.drawings)
  figures = figure_names(plotted.drawings, figure_owners)
  landmarks = plotted.dots
    .filter(dot => is_bright(dot) or dot.is_in_figure)
    .map(dot => Spot { point: dot.point, radius: dot.radius() })
  var room = Room {
    ink: ink_of(plotted.dots, figure_spots, promised),
    figures: FigureMap(plotted.drawings),
    landmarks,
  }

  for request in promised { room.insist(request, spots) }
  for figure in figures { room.offer(figure, figure_spots) }
  for name in other_names { room.offer(name, spots) }

  left_off = Set.of(unnamed(plotted.drawings, room.labels))
  for figure in figures {
    if left_off.has(figure.words) { room.offer(figure, figure_spots, :far) }
  }

  room.labels
}

// Returns the names of the figures that found no room, in their order. No two figures share a name.
pub fn unnamed(drawings: [chart.Drawing], placed: [Label]) -> List<Text> {
  claim every drawing in drawings {
    result.has(drawing.name) != is_printed(drawing.name, :figure, placed)
  }

  drawings
    .map(drawing => drawing.name)
    .filter(name => not placed.any(label => label.kind == :figure and label.words == name))
}

fn is_bright(dot: Dot) -> Bool { dot.magnitude <= faintest_avoided }

// Returns all that a star's name or a number could be taken for: the targets' marks, and then the
// bright dots.
fn spots_of(entries: [Entry], dots: [Dot]) -> List<Spot> {
  var spots = entries.map(entry => Spot { point: entry.point, radius: marks.radius })
  for dot in dots {
    if is_bright(dot) {
      spots.push(Spot { point: dot.point, radius: dot.radius(), is_solid: true })
    }
  }

  spots
}

// Returns the names that are promised, and the others. The bright dots' spots start at `first`.
fn star_names(dots: [Dot], spots: [Spot], first: Int) -> (List<Request>, List<Request>) {
  claim every name in result.0 { name.subject == :star }
  claim every name in result.1 { name.subject == :star }
  claim every at, dot in dots {
    if qualifies(dot) and rank_of(at, dots) < 20 and letters_in(dot.name) <= 20 {
      any name in result.0 { name.words == dot.name }
    }
  }

  var promised = List<Request>(), others = List<Request>(), spot = first
  for done, dot in dots {
    invariant promised.size + others.size == rank_of(done, dots)

    if not dot.name.is_empty() and dot.magnitude <= faintest_named {
      name = Request { words: dot.name, subject: :star, owner: owners.single(spots, spot) }
      rank = promised.size + others.size
      if is_promised(dot.name, rank) { promised.push(name) } else { others.push(name) }
    }

    if is_bright(dot) { spot += 1 }
  }

  (promised, others)
}

// `rank` is how many brighter stars have names.
fn is_promised(name: Str, rank: Int) -> Bool {
  rank < names_promised and letters_in(name) <= most_letters
}

fn target_numbers(entries: [Entry], spots: [Spot]) -> List<Request> {
  List.filled_by(entries.size, at => Request {
    words: number_of(entries[at]),
    subject: :target,
    owner: owners.single(spots, at),
    standoff: standoff(entries[at], entries),
  })
}

fn figure_names(drawings: [chart.Drawing], figures: [Owner]) -> List<Request> {
  List.filled_by(drawings.size, at => {
    Request { words: drawings[at].name, subject: :figure(at), owner: figures[at] }
  })
}

fn ink_of(dots: [Dot], figure_spots: [Spot], promised: [Request]) -> InkMap {
  var map = InkMap()
  for spot in figure_spots { map.add_dot(spot.point, 0.3, :faint) }
  for dot in dots {
    shade: Ink = if is_bright(dot) { :bright } else { :faint }
    map.add_dot(dot.point, dot.radius(), shade)
  }

  for request in promised {
    map.add_dot(request.owner.anchor.point, request.owner.anchor.radius, :owner)
  }

  map
}

fn number_of(entry: Entry) -> Text { "{entry.number}" }

fn letters_in(name: Str) -> Int {
  unicode.nfc(name).char_list().count(letter => unicode.is_letter(letter))
}

// The numbers of a heap stand back in a ring that has room for them all. If the first crowded in,
// the leaders of the rest would have to cross them.
fn standoff(entry: Entry, entries: [Entry]) -> F64 {
  heap = entries.count(other => other.point.is_within(5.0, entry.point))
  if heap <= 4 { 0.0 } else { min(0.6 * F64(heap), 25.0) }
}

// Any new label answers the request.
spec fn adds_only(request: Request, before: [Label], after: [Label], figures: FigureMap) -> Bool {
  every label in after {
    (any earlier in before { identical(earlier, label) })
      or (label.words == request.words
        and label.kind == request.subject.kind()
        and if request.subject is :figure(figure) { is_clear_for(figure, label, figures) })
  }
}

// A large catalog has thousands of names that can't fit, so a search that's failed isn't repeated.
fn Room.offer(edit self, request: Request, spots: [Spot], effort: Effort = :modest) {
  claim if are_apart(old @labels) { are_apart(@labels) }
  claim every label in old @labels { is_printed(label.words, label.kind, @labels) }
  claim adds_only(request, old @labels, @labels, @figures)

  own = spots[request.owner.first..request.owner.end]
  origin = (request.subject.kind(), effort, own.map(spot => spot.point.square(1.0)))
  width = lettering.width(request.words, request.subject.kind().size)
  if @too_wide.get(origin) is some(failed) and width >= failed { return }

  // A star's name whose best place nearby would mislead may go as far as it needs to.
  var found = @find(request, request.subject.kind().size, spots, effort, may_mislead: true)
  if found?.leader is some(line) and @misleads(request, line) {
    found = @find(request, request.subject.kind().size, spots, :far)
  }

  match found {
    some(label) => @add(label)
    none => @too_wide[origin] = width
  }
}

// Words get a line that misleads only if they have no other place. If they fit nowhere in the sky,
// they're set smaller until they do.
fn Room.insist(edit self, request: Request, spots: [Spot]) {
  claim if are_apart(old @labels) { are_apart(@labels) }
  claim every label in old @labels { is_printed(label.words, label.kind, @labels) }
  claim adds_only(request, old @labels, @labels, @figures)
  claim is_printed(request.words, request.subject.kind(), @labels)

  var size = request.subject.kind().size
  loop {
    found = @find(request, size, spots, :utmost)
      else @find(request, size, spots, :utmost, may_mislead: true)
    if found is some(label) { return @add(label) }
    size *= 0.8
  }
}

fn Room.add(edit self, take label: Label) {
  @ink.add_writing(label.area)
  if label.leader is some(leader) { @ink.add_leader(leader.from, leader.to) }
  @labels.push(label)
}

// The label is clear of the others, and either has a line to its owner or is plainly that owner's.
spec fn is_fit_for(label: Label, request: Request, spots: [Spot], others: [Label]) -> Bool {
  label.words == request.words
    and label.kind == request.subject.kind()
    and (every other in others { not other.area.overlaps(label.area) })
    and match label.leader {
      some(line) => identical(line.to, request.owner.anchor.point)
        or any point in request.owner.ends { identical(line.to, point) }
      none => request.owner.is_plain(label.area, spots)
    }
}

// Tries ever wider rings around the owner, and returns the place that costs least. Each ring starts
// on the side away from the pole, so of equal places, the one below the owner wins.
fn Room.find(
  self,
  request: Request,
  size: F64,
  spots: [Spot],
  effort: Effort,
  may_mislead: Bool = false,
) -> Label? {
  claim if result is some(label) { is_fit_for(label, request, spots, @labels) }
  claim if result is some(label) and request.subject is :figure(figure) {
    is_clear_for(figure, label, @figures)
  }

  (width, height) = (lettering.width(request.words, size) + word_gap, lettering.height(size))
  anchor = request.owner.anchor
  outward = anchor.point.turn().to_radians()
  (sine, cosine) = (outward.sin(), outward.cos())

  var best: Label? = none, lowest = effort.budget
  for (distance, offset) in rings {
    if distance > effort.reach or distance - request.standoff >= lowest { break }
    travel = (distance - request.standoff).abs()
    middle = Point {
      x: anchor.point.x + offset.x * cosine - offset.y * sine,
      y: anchor.point.y + offset.x * sine + offset.y * cosine,
    }

    // On a full disc, this is the quick way out.
    allowance = min(effort.covering, lowest - travel)
    if not middle.is_within(sky_radius, plane.center) or @ink.at(middle).covering >= allowance {
      continue
    }

    area = footprint.at(middle, width, height) else continue
    if area.is_within(anchor.radius + 0.1, anchor.point) { continue }
    if request.subject is :figure(figure) and @figures.is_across_another(figure, area) { continue }
    var cost = travel + (@ink.cost_of_covering(area, allowance) else continue)
    var leader: Leader? = none
    if not request.owner.is_plain(area, spots) {
      (line, line_cost) = @join(request, area, effort) else continue
      leader = line
      cost += line_cost
      if cost >= lowest or (not may_mislead and @misleads(request, line)) { continue }
      if request.owner.is_screened(line.from, spots) { cost += screened_cost }
    }

    if cost < lowest and not @labels.any(other => other.is_in_the_way(area)) {
      best = Label { words: request.words, kind: request.subject.kind(), size, area, leader }
      lowest = cost
    }
  }

  best
}

// Nothing may lie on other writing, or on a figure's leader. The ink map is too coarse to be sure.
fn Label.is_in_the_way(self, area: Footprint) -> Bool {
  @area.overlaps(area)
    or (@kind == :figure and @leader is some(line) and area.is_crossed(line.from, line.to))
}

// Returns a leader to the owner's anchor, and its cost. If that way is blocked, a far search takes
// the nearest of a figure's other ends that it can reach.
fn Room.join(self, request: Request, area: Footprint, effort: Effort) -> (Leader, F64)? {
  spares_writing = effort == :far or request.subject is :figure(_)
  direct = @leader_to(request.owner.anchor, area, spares_writing, request.subject)
  if direct is not none or effort != :far { return direct }

  for point in request.owner.ends.sorted_by(end => end.distance_to(area.middle)) {
    joined = @leader_to(Spot { point }, area, spares_writing, request.subject)
    if joined is not none { return joined }
  }

  none
}

// Returns a leader and its cost, or none if a reader couldn't see that it joins the two. It runs to
// the owner's very center, which tells apart dots or marks that overlap.
fn Room.leader_to(
  self,
  anchor: Spot,
  area: Footprint,
  spares_writing: Bool,
  subject: Subject,
) -> (Leader, F64)? {
  from = area.exit_toward(anchor.point)
  if from.is_within(anchor.radius + shortest_leader, anchor.point)
      or not area.core().is_within(0.01, from)
      or owners.passes_under_hub(from, anchor.point)
      or (spares_writing and @labels.any(other => other.area.is_crossed(from, anchor.point)))
      or (subject is :figure(own) and @figures.is_under_another(own, from, anchor.point)) {
    return none
  }

  rim = anchor.point.toward(from, anchor.radius + 0.4)
  (Leader { from, to: anchor.point }, leader_cost + @ink.cost_of_crossing(from, rim))
}

// Whether a reader who follows the line from a star's name would come to another star first.
fn Room.misleads(self, request: Request, line: Leader) -> Bool {
  request.subject == :star and request.owner.is_behind(@landmarks, line.from)
}

// Each place that a label may have, nearest first, as its distance and offset from the owner.
const rings: List<(F64, Point)> = make_rings()

fn make_rings() -> List<(F64, Point)> {
  var places = List<(F64, Point)>(), distance = 1.4
  while distance <= Effort.utmost.reach {
    count = 4 * max((1.3 * distance).round().to_int() else panic("it's small"), 6)
    for at in 0..count {
      angle = (360.0 * F64(at) / F64(count)).to_radians()
      places.push((distance, Point { x: distance * angle.sin(), y: distance * angle.cos() }))
    }

    distance += (0.1 * distance).clamp(0.3, 2.0)
  }

  places
}
