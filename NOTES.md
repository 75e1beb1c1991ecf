# Notes

## Open questions
None.

## Rules that must always hold
1. Every segment that I give comes back as an unbroken chain of mesh edges, with its label.
2. Every triangle meets my angle, my sizing function and its region's size, or is listed with a reason that's true.
3. The mesh never has more points than my budget.
4. The triangles cover my shape exactly once: none is flat or inside out, none overlaps another or lies in a hole, and neighbors meet along whole edges.
5. A shape that can't be meshed is refused with the place that's wrong. No input hangs or crashes my program.
6. If I ask for an angle above 0, no angle that faces a labeled edge is obtuse beyond rounding, unless refinement left it so because the budget was used up or floats couldn't divide the edge. Smoothing never makes one obtuse, whatever the budget.
7. The worst triangle is mended first. An edge is split only for being crowded when no poor triangle is left that could be mended.
8. A triangle that's blamed on a sharp corner has no angle under half of that corner's, give or take rounding. Refinement at a sharp corner ends by itself at limits up to 30 degrees, whatever crosses or divides its straight sides. But a wedge that's near the limit of floats for much of its length may use up the budget.
9. Every triangle is in exactly one region, and has the material of the marker in that region, or none if there's no marker. That's so even when the budget runs out.
10. Smoothing spoils nothing, even when the budget is used up. It moves only free points, which are on no side or line and aren't pinned, and never changes which points are joined. It leaves out moves so as not to break another rule, make a triangle miss a limit that it met, or make a skinny one skinnier beyond rounding.

## Other rules
Shapes:
- The tolerance is 1e-14 of the largest coordinate. Input points that close to each other become one.
- A side bends to go through a point that's within the tolerance of where I drew it, and a line through one that's within twice that, unless a point that just misses hides it. A segment that has bent also takes in a point within a tenth of the tolerance of its new course, and those bends can add up.
- A hole may not share part of a side with the outline or another hole, since no triangle could carry that segment. Nor may it lie in another hole.
- A ring may double back to make a slit with the domain on both sides, but not along the boundary. It may not go around any place twice.
- A repeated point makes a segment of no length, whose chain is one point.
- Where segments overlap, an edge is in the chain of each.

Refinement and smoothing:
- A triangle meets a limit if it's within one part in 10^12 of it. Rounding adds up to about 1e-13 degrees, which only shows at tiny angles.
- The worst triangle is the one that misses a limit by the largest factor, taking angles by their sines and counting none of the limit beyond 30 degrees.
- An angle that faces a labeled edge is right but for rounding if its corner is no more than the tolerance inside the circle that has the edge as its diameter. Where the corner is only a few tolerances from an end of the edge, that can be many degrees.
- At a sharp corner, segments go straight on from one another, whatever their labels, if they meet or overlap and each joint is within twice the tolerance of a straight line, as a point that a line takes in is. Along many segments, that slack can add up.
- The sizing function is only called for places in the domain or, to within rounding, on its sides. It may return infinity.
- In a pass of smoothing, a point goes all the way to its average or stays. A move is judged as the mesh then stands, against what each triangle was before any smoothing.

Markers:
- The angle, the shape and the budget are judged before any marker, and the sizing function after them all. A wrong marker is named for the first of these that applies: its place isn't finite, its size isn't positive, it's on a segment, it's outside, or an earlier marker is in its region.
- A marker is on a segment if it's on it as I drew it, or within eight tolerances of it as it has bent, even from outside the shape.
- A region's area depends only on the shape.

Callers:
- The same input always gives the same mesh. Its points aren't in the input's order, so find yours at the ends of the chains.
- A program that builds today still builds after a change, except that a record may gain a field with a default, so a pattern of all its fields may need `..`.
