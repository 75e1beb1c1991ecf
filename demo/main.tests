test "the fin's only flaws are at its tip, and they're drawn in yellow" {
  mesh = mesh_fin()
  tip = mesh.points.find(Point(110, 25)) else panic("the tip is kept")
  expect not mesh.flaws.is_empty() and mesh.flaws.all(flaw => flaw.reason == :sharp_corner(tip))
  expect picture(mesh).text().count("gold") == mesh.flaws.size
}

test "every other triangle is drawn in the color of its metal" {
  mesh = mesh_fin()
  (svg, metal) = (picture(mesh).text(), each(Label.copper, Label.aluminum))
  var sound = 0
  for triangle in 0..mesh.triangles.size {
    if mesh.material(triangle) == metal and not mesh.flaws.any(flaw => flaw.triangle == triangle) {
      sound += 1
    }
  }

  expect sound > 0 and svg.count(metal.color) == sound and not svg.contains("whitesmoke")
}
