// The shape of the window in the cover. It's the horizon, less a hub for the pin and a bridge that
// holds the hub from the poleward side.

import ./plane { Point }
import ./projection { Projection }

pub const hub_radius = 3.2
const bridge_width = 3.0

// Returns one closed line to cut along.
pub fn outline(view: Projection) -> List<Point> {
  corner = corner_angle(view)
  along_horizon = plane.follow(0.0, corner, angle => view.point(angle, view.horizon_radius(angle)))
  along_bridge = plane.follow(corner, 0.0, angle => view.point(angle, bridge_radius(angle)))
  half = along_horizon + along_bridge
  half + half[1..half.size - 1].reversed().map(point => Point { x: -point.x, y: point.y })
}

// Returns how far the hub and the bridge reach from the center, at an hour angle from 0 to 180.
fn bridge_radius(angle: F64) -> F64 {
  if angle <= 90.0 { return hub_radius }
  max(hub_radius, bridge_width / 2.0 / angle.to_radians().sin())
}

// Finds the hour angle where the horizon meets the bridge. As the angle grows, the horizon only
// comes in and the bridge only goes out, so they meet once.
fn corner_angle(view: Projection) -> F64 {
  var open = 0.0, covered = 180.0
  while covered - open > 1e-9 {
    angle = (open + covered) / 2.0
    if view.horizon_radius(angle) > bridge_radius(angle) { open = angle } else { covered = angle }
  }

  open
}

// Returns the point of the horizon at an azimuth, in degrees from north through east.
pub fn horizon_point(view: Projection, azimuth: F64) -> Point {
  // This starts on the side of the equator, and goes by way of west.
  from_meridian = (if view.is_southern() { -azimuth } else { azimuth - 180.0 }).to_radians()
  latitude = view.latitude.abs().to_radians()
  hour_angle = from_meridian.sin().atan2(from_meridian.cos() * latitude.sin()).to_degrees()
  from_pole = (-from_meridian.cos() * latitude.cos()).acos().to_degrees()
  view.point(hour_angle, from_pole * view.millimeters_per_degree())
}

// Returns a step of 1 mm that leads straight out of the window at an azimuth.
pub fn outward(view: Projection, azimuth: F64) -> Point {
  // The sky is seen from below, so azimuth runs counterclockwise in both hemispheres.
  (before, after) = (horizon_point(view, azimuth - 1.0), horizon_point(view, azimuth + 1.0))
  length = before.distance_to(after)
  Point { x: (before.y - after.y) / length, y: (after.x - before.x) / length }
}
