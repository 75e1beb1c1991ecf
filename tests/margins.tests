// What the checks allow for rounding, and why. The numbers come from README.md and NOTES.md, and
// not from the package's constants, so that one slip can't change both.

// These lengths are parts of the shape's largest coordinate. The *tolerance* is 1e-14 of that.

// How far a point of a chain may be from its segment, as README.md says.
pub const stray = 1e-13

// A point that splits an edge is rounded off it by a few steps of a float, which moves a region's
// border after its area has been measured.
pub const split_rounding = 1e-15

// A corner may be a tolerance from making a right angle. A tenth more covers the tests' rounding.
pub const most_obtuseness = 1.1e-14

// A corner that crowds an edge is over a tolerance inside its circle, and `obtuseness` finds at
// least half of that depth.
pub const least_crowding = 0.5e-14

// An edge of under 100 tolerances isn't split. A tenth more covers rounding.
pub const shortest_edge = 1.1e-12

// Nor is a triangle mended whose circumradius is that short. No side is over twice the radius, and
// a twentieth more covers rounding.
pub const smallest_triangle = 2.1e-12

// Floats can't divide a triangle that's only a few of their steps thick. README.md puts that at
// about 1e-15, and this is twice as much.
pub const thinnest_triangle = 2e-15

// These angles are in degrees.

// What rounding adds to any angle, however small.
pub const angle_rounding = 1e-13

// The same for an angle that's doubled and compared with another, with room to spare.
pub const wedge_rounding = 1e-12

// How much wider two segments may have been drawn than they are where they've bent. A triangle
// that's blamed on them is at least 100 tolerances long, and over that each is about 0.6 degrees.
pub const widest_bend = 5.0

// A sine may miss its limit by one part in 10^12, which at 60 degrees is 1e-10 of a degree. Within
// ten times that, a triangle may be listed or not.
pub const near_angle = 1e-9

// The rest are parts of the thing that's measured.

// A size may be missed by one part in 10^12 too, and this is ten times that.
pub const near_size = 1e-11

// Smoothing may take one part in 10^12 off a sine. At 60 degrees, that's 1.65 parts of the angle.
pub const angle_loss = 2e-12

// The radius of the circle that has an edge as its diameter is half of its length. The tests find a
// circumcenter another way, and a step of a float can be a 5,000th of the shortest edge.
pub const circle_reach = 0.501

// Adding up the areas of thousands of triangles rounds each time. The whole shape is allowed more
// than a region, since its outline's area is found from long triangles that partly cancel.
pub const region_area = 1e-12
pub const shape_area = 1e-11
