import ./almanac
import ./printout { polygon_encloses }
import ./sky { Position }

const latitudes: [F64] = [-90.0, -33.87, -0.2, 0.0, 1e-12, 1.3, 8.0, 19.4, 51.5, 78.2, 90.0]

test "the window shows all that's up and nothing else, apart from behind the bridge" {
  latitude = each(latitudes)
  view = Projection { latitude }
  polygon = outline(view)
  for declination in -89..90 by 4 {
    for hour_angle in 0..360 by 7 {
      point =
        view.place(Position { right_ascension: F64(-hour_angle), declination: F64(declination) })
      altitude = almanac.altitude(latitude, F64(declination), F64(hour_angle))
      is_by_bridge = point.radius() < 3.4 or (point.y < 0.0 and point.x.abs() < 1.7)
      if altitude < -0.1 { expect not polygon_encloses(polygon, point) }
      if altitude > 0.1 and not is_by_bridge { expect polygon_encloses(polygon, point) }
    }
  }
}

test "cardboard runs from the pin to the rest of the cover" {
  polygon = outline(Projection { latitude: each(latitudes) })
  x = each(-1.4, 0.0, 1.4)
  for y in -75..=2 { expect not polygon_encloses(polygon, Point { x, y: F64(y) }) }
}

test "a star on the equator rises due east and sets due west" {
  view = Projection { latitude: each(latitudes) }
  rising = view.place(Position { right_ascension: 90.0, declination: 0.0 })
  setting = view.place(Position { right_ascension: 270.0, declination: 0.0 })
  expect horizon_point(view, 90.0).distance_to(rising) < 1e-9
  expect horizon_point(view, 270.0).distance_to(setting) < 1e-9
}

test "the side of the equator is at the bottom" {
  bottom = Point { x: 0.0, y: projection.sky_radius }
  expect horizon_point(Projection { latitude: each(0.0, 51.5) }, 180.0).distance_to(bottom) < 1e-9
  expect horizon_point(Projection { latitude: -33.87 }, 0.0).distance_to(bottom) < 1e-9
}

test "a step outward from the horizon leaves the window" {
  view = Projection { latitude: each(latitudes) }
  polygon = outline(view)
  for azimuth in 0..360 by 45 {
    (point, step) = (horizon_point(view, F64(azimuth)), outward(view, F64(azimuth)))
    expect step.radius().is_near(1.0, 1e-9)
    expect not polygon_encloses(polygon, Point { x: point.x + step.x, y: point.y + step.y })
  }
}
