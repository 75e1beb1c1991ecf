# Reviews

Both bugs below have since been mended, and so have the owner's items 1 and 4, except at an angle of 0, which asks nothing of angles. Item 3 is allowed.

## 2027-01-09, after smoothing was added
One bug, which wastes points and time, though the mesh's flaws do say so. I found no panic, no hang, and no mesh that's wrong without warning.

Below, the angle is 25 degrees and the budget is 20,000 unless it's said otherwise. A size is that of the sizing function, everywhere.

### Bug: a thin wedge uses up the budget if another line crosses it
**Input.** The outline (-1, -1), (4, -1), (4, 2), (-1, 2), at size 0.2, with no smoothing and three lines:
- (0, 0) to (3, 1)
- (0, 0) to (2, 0.666667), which is the first one in part, rounded to six places
- (1, -1) to (1, 2)

**Right answer.** Refinement ends by itself, with the wedge's triangles listed for `sharp_corner` and the rest at size 0.2. Rule 8 promises that, except for a wedge near the limit of floats, and this one is over 1e-7 wide where it's crossed. README.md's warning about hairline gaps is for segments that don't meet, and these do. Without the third line, the mesh has 1,261 points, and only `sharp_corner` flaws.

**What it did.** It spent the budget, listed 39,725 of 39,988 triangles for `point_budget`, and left an edge of length 3. It spent a budget of 10,000,000 too, in 64 s.

A wedge of 0.004 degrees, which README.md says is tested, does the same. In the outline (-1, -1), (5, -1), (5, 1), (-1, 1), at size 0.2, lines from (0, 0) to (4, 0) and to (4, 0.00028) take 936 points. With a line from (2, -1) to (2, 1) they spend the budget, and need 33,216.

### For the owner to decide
README.md or NOTES.md allows each of these, but they could hurt a user.
1. **Smoothing can make a listed triangle nearly flat.** Take the outline (0, 0), (4, 0), (4, 2), (0, 2), with the line (1, 1), (1.01, 1), at size 0.2 and a budget of 100. Three passes take the smallest angle from 9.2 degrees to 0.07, and the largest from 132 to 179. The flaws only get fewer, from 163 to 160. With `min_angle` 0 no triangle is listed for its shape, and in one random mesh ten passes took 15 degrees to 0.6.
2. **Smoothing can add obtuse triangles,** which it was asked for to remove. The square (0, 0) to (4, 4), with a size of 0.05 plus a fifth of the distance from (0, 0), has none among 534, and 228 after three passes. The ticket's plain passes would leave 236. README.md's "about a quarter as many" doesn't always hold either: the outline of the ticket's case 1, at size 0.2, goes from 318 to 197.
3. **Three passes can take longer than meshing,** which the ticket rules out. With a size that grows with the distance to the nearest of 2,000 spots, 189,000 points took 3.0 s, and three passes added 3.9 s.
4. **Smoothing can crowd a labeled edge if the budget is just enough.** The outline of the ticket's case 1, at size 1, needs 62 points. With a budget of 62, it has no flaw and no crowded edge, and three passes crowd two. With 63 they crowd none.
5. **A hairline gap starves the rest of the shape.** The outline of item 1, at size 0.2, with a line from (0, 1e-5) to (4, 1e-5), spends the budget and leaves an edge of 1.5.
6. **A border that's rounded short joins two regions without warning,** if only one has a marker. In the outline (0, 0), (3, 0), (3, 2), (0, 1), with the line (1, 0), (1, 1.333333), a marker at (0.5, 0.5) gives its material to the whole shape. A line that's rounded long is refused.

### What I tried
All of it went through a separate caller, and was judged by a checker in Python.
- 29,000 shapes, with and without smoothing: grids, stars with holes, fans, chords, bricks with markers, and lines that end on lines. They were turned, scaled and moved far from the origin, with even, graded and stepped sizes. The checker judged the cover, chains, flaws, regions, crowding and what smoothing left alone.
- 22,000 more with points a hair apart, sizes near the limit of floats and angles up to 60 degrees. On 6,000 of them I also checked that each crowded edge had one of the three excuses.
- The ticket's plain passes as a model, on 3,500 meshes without flaws. The package differed only where the plain passes break a rule.
- Known answers and ties: up to 1,000 diameters of a circle, and all the diagonals of regular polygons. With 42 or 60 corners, rounding can add a few regions, so their count changes when the polygon is moved.
- Some forty large shapes for time, of up to 200,000 input points. None was slow but the one that README.md names: 30,000 lines at a point took 28 s.
- README.md's two examples with smoothing, from another project.

## 2027-01-09, a second look at the same code
One new bug, which only costs time. The wedge bug above is still there, and has more causes than a crossing. I found no panic, no wrong refusal and no wrong mesh.

### Bug: a shallow hump on a flat base takes quadratic time
**Input.** Just an outline, of the points (x, 0.1 (1 - x²)) for x = 2i/n - 1, with i from 0 to n. Its last side is the base, from (1, 0) back to (-1, 0). The angle is 25 degrees and the budget is 1,000,000. Any size is allowed, and there's no smoothing.

**Right answer.** The mesh in a few seconds. The same shape takes that, and gets just as many points, if its base has a corner at (0, 0). README.md says that time is quadratic in two cases, and this is neither: only two segments meet at any point, and there's only one curve, so nothing passes between curves.

**What it did.** It took four times as long for twice the points.

| n | Points in the mesh | Time | With a corner at (0, 0) |
|-|-|-|-|
| 25,000 | 58,065 | 2.8 s | 0.3 s |
| 50,000 | 116,103 | 12 s | 0.6 s |
| 100,000 | 232,068 | 48 s | 1.2 s |
| 160,000 | 371,425 | 109 s | 2.5 s |

It's about as slow backwards, as a hole, as a closed line, with a height of 0.01, or with an arch of a sine for the curve. It's also as slow with `min_angle` 0, when no point is added. With a height of 0.2, or an arc of a circle, it's quick. It takes a very finely drawn curve to hurt: at n = 10,000 it's about half a second.

### More inputs for the wedge bug
Nothing has to cross the wedge, though README.md only warns of that. Take the wedge of 0.004 degrees above, which needs 936 points. With either of these changes, it spends the budget of 20,000 and needs about 33,500:
- A line from (2, -1) ends on the wedge's outer side, at (2, 0).
- The first line is drawn through its own midpoint, as (0, 0), (2, 0), (4, 0). README.md's warning about hairline gaps could be read to cover this one, but the shape hasn't changed.

I have nothing to add to the owner's list above.

### What I tried
All of it went through a separate caller, but for the last item.
- Refusals: 100,000 shapes on small grids, most of them invalid, with slits, keyholes, holes and markers. I tried 38,000 of them three more times, turned, mirrored, scaled by 1e-40 to 1e40, moved by up to 1e9 and reordered. None went from accepted to refused or back, or changed its number of regions. Outlines of 100,000 points that are shuffled, sorted or doubled are refused within a second.
- 60,000 stars of lines, at limits up to 30 degrees, for refinement that runs away at a corner. None did, and none had a flaw unless a corner was sharper than the limit.
- 6,000 thin wedges of 16 kinds, down to 1e-8 radians. Only the two kinds above spent a budget of 40,000.
- 19,000 meshes of tangent circles, touching holes, cracks, keyholes, snowflakes and chords, some as far as 1e12 from the origin. They had short budgets, up to 100 passes, and sizes that ripple, jump or sink to 1e-30 at a corner. A checker in Python judged their areas, flanks, unlisted triangles, sharp corners and crowding.
- Changing one argument, on 1,100 shapes. Scaling by a power of two gives the same triangles, and a smaller budget gives the first points of a larger one.
- Some sixty shapes with finely drawn curves, for time, 35 of them with 300,000 points. Apart from the humps, the slowest was a strip with a flat floor and a sagging roof, at 35 s where most took under 10. A million points took 2.9 s and 374 MB, about as README.md says.
- Labels that are optionals, lists, tuples and NaNs.
- The demo and slow/large.stet, which both run.
