import ./chart { Drawing }
import ./printout
import ./window

fn dot(name: Str, x: F64, y: F64, magnitude: Magnitude = 1000) -> Dot {
  Dot { star: 0, name, point: Point { x, y }, magnitude }
}

fn labels_for(dots: List<Dot>, drawings: List<Drawing> = []) -> List<Label> {
  place(Chart { dots, drawings, never_rise: 0, thinned: 0 })
}

test "figures and bright stars are named, near where they are" {
  lyra = Drawing { name: "Lyra", stars: [dot("Vega", 0.0, 30.0)], curves: [] }
  labels =
    labels_for([dot("Vega", 0.0, 30.0), dot("", 20.0, 0.0), dot("Dim", 40.0, 0.0, 2001)], [lyra])
  expect labels.map(label => label.words) == ["Vega", "Lyra"]
  expect labels.all(label => label.area.middle.distance_to(lyra.stars[0].point) < 6.0)
}

test "a name moves aside for a star, and for the edge" {
  expect labels_for([dot("Vega", 0.0, 30.0)])[0].area.middle.y > 30.0
  expect labels_for([dot("Vega", 0.0, 30.0), dot("", 0.0, 32.5, 3000)])[0].area.middle.y < 30.0
  expect labels_for([dot("Vega", 0.0, 69.0)])[0].area.middle.y < 69.0
}

test "a star of magnitude 2 is named, and a name keeps out from under the hub" {
  [label] = labels_for([dot("Yildun", 0.0, 3.0, 2000)]) else panic("there's room below it")
  expect label.area.middle.radius() > window.hub_radius + 0.95
  [at_pole] = labels_for([dot("P", 0.0, each(0.0, 0.4))]) else panic("it's among the brightest")
  expect at_pole.area.middle.radius() > window.hub_radius + 0.95
}

test "the brighter of two stars has first choice of a place for its name" {
  labels = labels_for([dot("Castor", 0.0, 30.0, 1000), dot("Pollux", 0.1, 30.0, 1100)])
  expect labels.first_where(label => label.area.middle.y > 31.0)?.words == "Castor"
}

test "a name that's wider than the sky is left off" {
  expect labels_for([dot("x".repeat(100_000), 0.0, 30.0)]) == []
}

type Offset = Int where -8 <= it <= 8

test "in a crowd, no name lies on another" (offsets: [(Offset, Offset); 12]) {
  labels = labels_for(offsets.map(((x, y)) => dot("Arcturus", F64(x), 50.0 + F64(y))))
  for at, label in labels {
    for other in labels[..at] {
      (a, b) = (label.area.middle, other.area.middle)
      across = printout.degrees_apart(a, b).to_radians() * min(a.radius(), b.radius())
      down = a.radius() - b.radius()
      expect across.abs() > 7.0 or down.abs() > 1.5
    }
  }
}

test "faint stars alone never keep a name off" {
  haze =
    List.filled_by(6400, at => dot("", F64(at % 80) / 2.0 - 20.0, F64(at / 80) / 2.0 + 15.0, 4001))
  lyra = Drawing { name: "Lyra Major", stars: [dot("", 0.0, 35.0, 4001)], curves: [] }
  [label] = labels_for(haze, [lyra]) else panic("it has one name")
  expect label.leader is none
}

test "a promised name that's wider than the sky is set smaller" {
  [label] = labels_for([dot("HD {"1".repeat(200)}", 0.0, 30.0)]) else panic("it has two letters")
  expect label.size < 1.9
}

test "in a crowd of names, only the 20 brightest go far to find room" {
  crowd = List.filled_by(60, at => dot("Star {at}", 0.0, 30.0, at))
  labels = labels_for(crowd)
  expect labels[..20].map(label => label.words) == crowd[..20].map(star => star.name)
  expect labels.size < 60
    and labels[20..].all(label => label.area.middle.distance_to(crowd[0].point) < 18.1)
}

test "a name that found no room doesn't keep off a shorter one" {
  unnamed = List.filled(20, dot("x".repeat(1000), 0.0, 30.0))
  expect labels_for(unnamed + [dot("Vega", 0.0, 30.0)]).map(label => label.words) == ["Vega"]
}

test "a figure's name goes as far as it has to, rather than lie on a bright dot" {
  field = List
    .filled_by(1600, at => dot("", F64(at % 40) * 2.0 - 40.0, F64(at / 40) * 2.0 - 20.0))
    .filter(star => star.point.radius() < 69.0)
  lyra = Drawing { name: "Lyra", stars: [dot("", 1.0, 25.0)], curves: [] }
  [label] = labels_for(field, [lyra]) else panic("there's room beyond the dots")
  expect label.leader?.to == lyra.stars[0].point
    and label.area.middle.distance_to(lyra.stars[0].point) > 30.0
  expect field.all(star => label.area.distance_to(star.point) > 0.0)
}
