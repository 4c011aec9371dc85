// The hollow mark for each kind of target, on the star disc and in the key.

import markup
import ./plane { Point }
import ./sheet
import ./sky { TargetKind }
import ./targets { Entry }

// No mark reaches farther than this from its center, in millimeters.
pub const radius = 1.3

// Returns each entry's mark, at the point that's given with it.
pub fn group(placed: [(Entry, Point)], color: Str) -> Html {
  var paths = List<Html>()
  for (entry, center) in placed {
    corners =
      shape(entry.kind).map(corner => Point { x: center.x + corner.x, y: center.y + corner.y })
    paths.push("<path d='{sheet.path(corners)}Z'><title>{entry.name}</title></path>\n")
  }

  "<g id='targets' fill='none' stroke='{color}' stroke-width='0.22'>\n{paths}</g>\n"
}

// The disc is seen at every angle, so no shape is just another one turned, as a diamond would be.
fn shape(kind: TargetKind) -> List<Point> {
  match kind {
    :galaxy => polygon(24, [radius]).map(corner => Point { x: corner.x, y: corner.y / 2.0 })
    :cluster => polygon(24, [1.0])
    :nebula => [(-0.9, -0.9), (0.9, -0.9), (0.9, 0.9), (-0.9, 0.9)].map(((x, y)) => Point { x, y })
    :double => polygon(8, [radius, 0.6])
    :other => polygon(3, [radius])
  }
}

// The corners are evenly spaced from the top, and take the radii in turn.
fn polygon(corners: Int, radii: [F64]) -> List<Point> {
  List.filled_by(corners, at => {
    (angle, reach) = ((360.0 * F64(at) / F64(corners)).to_radians(), radii[at % radii.size])
    Point { x: reach * angle.sin(), y: -reach * angle.cos() }
  })
}
