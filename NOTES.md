# Notes

## Open questions
- The spec doesn't say what a triangle's size is. Here it's the longest edge, which may not exceed the wanted size at any of the triangle's corners or at its centroid.
- The spec doesn't say what happens when the input alone needs more points than the budget. Here the call fails, since any mesh would break rule 1 or rule 3.

## Rules that must always hold
1. Every segment that I give comes back as an unbroken chain of mesh edges, with its label.
2. Every triangle meets my angle and my size, or is listed with a reason that's true.
3. The mesh never has more points than my budget.
4. The triangles cover my shape exactly once: none is flat or inside out, none overlaps another or lies in a hole, and neighbors meet along whole edges.
5. A shape that can't be meshed is refused with the place that's wrong. No input hangs or crashes my program.
