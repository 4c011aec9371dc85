test "each shape is centered, and leaves its middle open" {
  corners = shape(each(TargetKind.all))
  expect corners.map(corner => corner.x).sum().abs() < 1e-9
  expect corners.map(corner => corner.y).sum().abs() < 1e-9
  expect corners.all(corner => 0.5 < corner.radius() < radius + 1e-9)
}

// Turning a shape changes neither its number of corners nor how near they come to its center.
fn signature(kind: TargetKind) -> (Int, F64) {
  radii = shape(kind).map(corner => corner.radius()).sorted_by(reach => reach)
  (radii.size, radii[0] / radii[radii.size - 1])
}

test "no two kinds look alike, however the disc is turned" {
  (a, b) = (each(TargetKind.all), each(TargetKind.all))
  is_alike = signature(a).0 == signature(b).0 and signature(a).1.is_near(signature(b).1, 0.3)
  expect is_alike == (a == b)
}
