// Finds room on the star disc for the names of figures and bright stars, and the targets' numbers.
//
// This file says what's to be written, and in what order. labels/search.stet finds each label's
// place, and labels/leaders.stet says what its line may do.

part labels/search, labels/leaders

import unicode
import ./chart { Chart, Dot }
import ./figure_map { FigureMap }
import ./footprint { Footprint }
import ./ink { Ink, InkMap }
import ./lettering
import ./marks
import ./owners { Owner, Spot }
import ./plane { Point }
import ./projection { sky_radius }
import ./sky { Magnitude }
import ./targets { Entry }

// The words are centered on their footprint. The leader is a thin line from them to their owner.
pub data Label { words: Text, kind: Kind, size: F64, area: Footprint, leader: Leader? }

// Sizes are in millimeters.
pub table Kind | size: F64 {
  figure       | 2.5
  star         | 1.9
  target       | 2.0
}

const faintest_named: Magnitude = 2000

// A name can't be taken for that of a fainter star than this, so it may lie near or across one.
const faintest_avoided: Magnitude = 4000

// This many of the brightest names are always printed, unless they have more letters than this.
const names_promised = 20
const most_letters = 20

// What a label is for. A figure is known by its index among the chart's drawings.
type Subject = figure(Int) | star | target

table Subject.kind(self) -> Kind {
  :figure(_) => :figure
  :star      => :star
  :target    => :target
}

// `standoff` is how far from the owner the label would best be.
data Request { words: Text, subject: Subject, owner: Owner, standoff: F64 = 0.0 }

spec fn are_apart(labels: [Label]) -> Bool {
  every later in 0..labels.size {
    every earlier in 0..later { not labels[earlier].area.overlaps(labels[later].area) }
  }
}

spec fn is_printed(words: Str, kind: Kind, labels: [Label]) -> Bool {
  any label in labels { label.words == words and label.kind == kind }
}

// As this figure's name, the label lies across no other, and its line goes under no other's star.
spec fn is_clear_for(figure: Int, label: Label, figures: FigureMap) -> Bool {
  not figures.is_across_another(figure, label.area)
    and if label.leader is some(line) { not figures.is_under_another(figure, line.from, line.to) }
}

spec fn are_clear_of_other_figures(
  labels: [Label],
  drawings: [chart.Drawing],
  figures: FigureMap,
) -> Bool {
  every label in labels {
    if label.kind == :figure {
      any at, drawing in drawings {
        drawing.name == label.words and is_clear_for(at, label, figures)
      }
    }
  }
}

spec fn qualifies(dot: Dot) -> Bool { dot.name.size > 0 and dot.magnitude <= 2000 }

// How many of the dots before this one qualify for a name. A chart has the brightest first.
spec fn rank_of(at: Int, dots: [Dot]) -> Int {
  require 0 <= at <= dots.size

  dots[..at].count(dot => qualifies(dot))
}

// The names that are promised choose first, since a number fits in a smaller gap. The numbers are
// next, those of heaps last. Then figures and the other stars take what room is left near them.
// Last, the figures that found none look farther away, so that they take no other name's place.
pub fn place(plotted: Chart, entries: [Entry] = []) -> List<Label> {
  claim are_apart(result)
  claim are_clear_of_other_figures(result, plotted.drawings, FigureMap(plotted.drawings))
  claim every entry in entries { is_printed(number_of(entry), :target, result) }
  claim every at, dot in plotted.dots {
    if qualifies(dot) and rank_of(at, plotted.dots) < 20 and letters_in(dot.name) <= 20 {
      is_printed(dot.name, :star, result)
    }
  }

  spots = spots_of(entries, plotted.dots)
  (promised_names, other_names) = star_names(plotted.dots, spots, entries.size)
  promised = promised_names + target_numbers(entries, spots).sorted_by(number => number.standoff)
  (figure_spots, figure_owners) = owners.of_figures(plotted.drawings)
  figures = figure_names(plotted.drawings, figure_owners)
  landmarks =
    plotted.dots.filter(dot => is_bright(dot) or dot.is_in_figure).map(dot => owners.spot_of(dot))
  var room = Room {
    ink: ink_of(plotted.dots, figure_spots, promised),
    figures: FigureMap(plotted.drawings),
    landmarks,
  }

  for request in promised { room.insist(request, spots) }
  for figure in figures { room.offer(figure, figure_spots, :nearby) }
  for name in other_names { room.offer(name, spots, :nearby) }

  left_off = Set.of(unnamed(plotted.drawings, room.labels))
  for figure in figures {
    if left_off.has(figure.words) { room.offer(figure, figure_spots, :far) }
  }

  room.labels
}

// Returns the names of the figures that found no room, in their order. No two figures share a name.
pub fn unnamed(drawings: [chart.Drawing], placed: [Label]) -> List<Text> {
  claim every drawing in drawings {
    result.has(drawing.name) != is_printed(drawing.name, :figure, placed)
  }

  drawings
    .map(drawing => drawing.name)
    .filter(name => not placed.any(label => label.kind == :figure and label.words == name))
}

fn is_bright(dot: Dot) -> Bool { dot.magnitude <= faintest_avoided }

// Returns all that a star's name or a number could be taken for: the targets' marks, and then the
// bright dots.
fn spots_of(entries: [Entry], dots: [Dot]) -> List<Spot> {
  var spots = entries.map(entry => Spot { point: entry.point, radius: marks.radius })
  for dot in dots {
    if is_bright(dot) { spots.push(owners.spot_of(dot)) }
  }

  spots
}

// Returns the names that are promised, and the others. The bright dots' spots start at `first`.
fn star_names(dots: [Dot], spots: [Spot], first: Int) -> (List<Request>, List<Request>) {
  claim every name in result.0 { name.subject == :star }
  claim every name in result.1 { name.subject == :star }
  claim every at, dot in dots {
    if qualifies(dot) and rank_of(at, dots) < 20 and letters_in(dot.name) <= 20 {
      any name in result.0 { name.words == dot.name }
    }
  }

  var promised = List<Request>(), others = List<Request>(), spot = first
  for done, dot in dots {
    invariant promised.size + others.size == rank_of(done, dots)

    if not dot.name.is_empty() and dot.magnitude <= faintest_named {
      name = Request { words: dot.name, subject: :star, owner: owners.single(spots, spot) }
      rank = promised.size + others.size
      if is_promised(dot.name, rank) { promised.push(name) } else { others.push(name) }
    }

    if is_bright(dot) { spot += 1 }
  }

  (promised, others)
}

// `rank` is how many brighter stars have names.
fn is_promised(name: Str, rank: Int) -> Bool {
  rank < names_promised and letters_in(name) <= most_letters
}

fn target_numbers(entries: [Entry], spots: [Spot]) -> List<Request> {
  List.filled_by(entries.size, at => Request {
    words: number_of(entries[at]),
    subject: :target,
    owner: owners.single(spots, at),
    standoff: standoff(entries[at], entries),
  })
}

fn figure_names(drawings: [chart.Drawing], figures: [Owner]) -> List<Request> {
  List.filled_by(drawings.size, at => {
    Request { words: drawings[at].name, subject: :figure(at), owner: figures[at] }
  })
}

fn ink_of(dots: [Dot], figure_spots: [Spot], promised: [Request]) -> InkMap {
  var map = InkMap()
  for spot in figure_spots { map.add_dot(spot.point, 0.3, :faint) }
  for dot in dots {
    shade: Ink = if is_bright(dot) { :bright } else { :faint }
    map.add_dot(dot.point, dot.radius(), shade)
  }

  for request in promised {
    map.add_dot(request.owner.anchor.point, request.owner.anchor.radius, :owner)
  }

  map
}

fn number_of(entry: Entry) -> Text { "{entry.number}" }

fn letters_in(name: Str) -> Int {
  unicode.nfc(name).char_list().count(letter => unicode.is_letter(letter))
}

// The numbers of a heap stand back in a ring that has room for them all. If the first crowded in,
// the leaders of the rest would have to cross them.
fn standoff(entry: Entry, entries: [Entry]) -> F64 {
  heap = entries.count(other => other.point.is_within(5.0, entry.point))
  if heap <= 4 { 0.0 } else { min(0.6 * F64(heap), 25.0) }
}
