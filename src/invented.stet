// Makes up a sky from a seed, with constellations, clusters and a galaxy's band.

import random { Rng }
import ./sky { Figure, Position, Sky, Star }
import ./sphere

const figure_names: List<Text> = """
  Heron Lantern Ferryman Otter Anvil Weaver Kite Stag Ladle Moth Plough Fox Bell Tortoise Sail
  Beekeeper Owl Key Salmon Spindle Hare Bridge Wren Kettle Piper Badger Oar Thistle Hound Ladder
  Whale Acorn Juggler Swift Candle Newt Sickle Raven Compass Fiddle Lynx Well Snail Shepherd
  """.words()
  .map(word => "{word}")

const name_starts: List<Text> =
  "Al Be Cor Dra El Fen Gal Is Ka Lu Mir Nor Or Sa Tal Ve Ys Zan".words().map(word => "{word}")

const name_ends: List<Text> =
  "ara bris dun eth ion lith mar nax ora phel ris sha thir vane wen".words().map(word => "{word}")

// In degrees. The figures' centers are about 30 degrees apart, so they don't overlap.
const figure_radius = 11.5
const least_star_gap = 4.5

pub fn invent(seed: Int) -> Sky {
  var rng = random.new(seed), heavens = Sky { stars: [] }
  add_figures(edit heavens, edit rng)
  for _ in 0..800 {
    heavens.stars.push(nameless_star(anywhere(edit rng), edit rng))
  }

  add_band(edit heavens.stars, edit rng)
  for _ in 0..8 { add_cluster(edit heavens.stars, edit rng) }
  heavens
}

fn add_figures(edit heavens: Sky, edit rng: Rng) {
  names = rng.sample(figure_names, figure_names.size)
  star_names =
    rng.sample(name_starts.flat_map(start => name_ends.map(end => start + end)), names.size)
  axis = anywhere(edit rng)
  for at, name in names {
    // A spiral that turns by the golden angle spreads the figures evenly.
    from_axis = (1.0 - 2.0 * (F64(at) + 0.5) / F64(names.size)).acos().to_degrees()
    members = scatter(sphere.travel(axis, F64(at) * 137.508, from_axis), edit rng)

    first = heavens.stars.size
    heavens.stars.push(star(star_names[at], members[0], between(-0.5, 2.6, edit rng)))
    for position in members[1..] {
      heavens.stars.push(star("", position, between(1.8, 3.8, edit rng)))
    }

    strokes = neighbors(members).map(pair => pair.map(member => first + member))
    heavens.figures.push(Figure { name, strokes })
  }
}

// Returns the places of one figure's stars. Seven stars' gaps can't cover the circle, so there's
// always room for the eighth.
fn scatter(center: Position, edit rng: Rng) -> List<Position> {
  count = rng.between(4, 8)
  var members = List<Position>()
  while members.size < count {
    position = sphere.travel(center, rng.float() * 360.0, figure_radius * rng.float().sqrt())
    if members.all(other => sphere.course(position, other).distance >= least_star_gap) {
      members.push(position)
    }
  }

  members
}

// Pairs two stars unless a third is nearer to both than they are to each other. That joins them all
// up with short lines, and sometimes closes a loop.
fn neighbors(members: [Position]) -> List<List<Int>> {
  var pairs = List<List<Int>>()
  for b in 0..members.size {
    for a in 0..b {
      // The margin lets a few more loops close, and keeps the pair from blocking itself.
      reach = 0.92 * sphere.course(members[a], members[b]).distance
      is_blocked = members.any(third => {
        sphere.course(third, members[a]).distance < reach
          and sphere.course(third, members[b]).distance < reach
      })

      if not is_blocked { pairs.push([a, b]) }
    }
  }

  pairs
}

fn add_band(edit stars: List<Star>, edit rng: Rng) {
  pole = anywhere(edit rng)
  for _ in 0..1400 {
    position = sphere.travel(pole, rng.float() * 360.0, 90.0 + 6.0 * rng.normal())
    stars.push(star("", position, between(4.6, 6.5, edit rng)))
  }
}

fn add_cluster(edit stars: List<Star>, edit rng: Rng) {
  center = anywhere(edit rng)
  for _ in 0..15 {
    position = sphere.travel(center, rng.float() * 360.0, 2.5 * rng.normal())
    stars.push(star("", position, between(3.6, 6.0, edit rng)))
  }
}

// As in the real sky, each magnitude has about three times the stars of the one before.
fn nameless_star(position: Position, edit rng: Rng) -> Star {
  star("", position, 6.0 + 2.0 * between(0.01, 1.0, edit rng).log10())
}

fn star(name: Str, position: Position, magnitude: F64) -> Star {
  Star { name, position, magnitude: sky.to_magnitude(magnitude) else panic("it's from -1 to 7") }
}

fn anywhere(edit rng: Rng) -> Position {
  Position {
    right_ascension: rng.float() * 360.0,
    declination: between(-1.0, 1.0, edit rng).asin().to_degrees(),
  }
}

fn between(low: F64, high: F64, edit rng: Rng) -> F64 { low + (high - low) * rng.float() }
