test "the fin's only flaws are at its tip, and they're drawn in yellow" {
  mesh = mesh_fin()
  tip = mesh.points.find(Point(110, 25)) else panic("the tip is kept")
  expect not mesh.flaws.is_empty() and mesh.flaws.all(flaw => flaw.reason == :sharp_corner(tip))
  expect picture(mesh).text().count("gold") == mesh.flaws.size
}
