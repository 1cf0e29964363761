# Notes

## Rules that must always hold
1. Every solution touches each object that I gave within the tolerance, at its contact point and on the side that its label states.
2. If I ask for a side, I get only solutions on that side.
3. No solution is missing, and none is listed twice. README.md gives the two exceptions: an enormous, remote circle, and a tiny one at a point that the objects share.
4. "No solution" and "infinitely many" are never mistaken for each other or for a list, even if my drawing has been turned or moved. If its numbers were rounded, that holds only while its objects, or its belt's length, are still within the tolerance of the special case. A line is exactly the one through its two points, however far it's extended.
5. Of the solutions that are returned, the one whose outline is nearest to my hint comes first. For placements it's the center, and in a tie the least travel.
6. A belt has exactly one straight run per pulley, or names the pair that it can't join.
7. A belt's length is that of its runs and wraps, which join up into one loop. A pulley that it only grazes adds nothing.
8. Rounding my drawing never turns a point where the objects cross into a circle, so long as they all still pass within the tolerance of one point, with each line extended as in rule 4. The exception is a circle within a factor of 20 of a given one's size.
9. If a belt has no collisions, I can lay it flat as drawn: it passes through no pulley, and never crosses itself.
10. A belt that I can lay flat has no collisions, however the drawing is turned or moved.
11. An idler that the belt doesn't reach, or a roller that presses on a wrap, keeps its loop and gives at least one collision, however slight the miss. A pulley that's only grazed or nipped adds no crossing.
12. Every placement is on my track, and has no collisions unless I allowed them. A fitted one has my length, within the tolerance.
13. No placement is missing or listed twice, however short the allowed stretch, and however the drawing is turned or moved. Only a sliver that no exact drawing has may be overlooked, in a fit or in a range.
14. Both ends of the take-up range can be fitted, and no length more than the tolerance outside it can.
15. No fitted placement leaves a pulley short of its least wrap, by more than the tolerance along its rim. Each listing is judged by its own wrap, whether or not I allowed collisions.
16. If I give no least wrap, no place is ruled out for its wrap. A belt with too little wrap is threaded like any other, and that's no collision.
17. Slivers aside, a belt that lies flat and grips as drawn fits its own length, on any track through the moving pulley's center.
18. A belt that grips at only one place never gets infinitely many.
19. A least wrap that's met all along a placement's stretch never splits it.

## Other rules
- Where two circles touch, their shared line could be labeled in either direction. It's listed once, passing the first circle on its left, unless the other side was asked for.
- A pulley that the belt only grazes has a wrap of 0, and not a full turn. That includes any row of idlers that one straight run touches in order, within the tolerance. It also includes a roller just beyond the end of such a run, if the belt hardly bends there.
- A belt goes all the way around a pulley that has no run on either side and no bend, unless a larger neighbor turns the same way.
- A belt is never left with no turn at all. If counting its grazes as 0 would do that, each bend is taken as it is.
- Runs that lie along each other do cross if the belt comes in on one side of itself and leaves on the other. A crossing that's on several runs is named once, by the first pair.
- A run is measured against each listing of a pulley. So if one listing is both moved and enlarged by nearly the tolerance, the other's runs can cut it.
- A crossed belt on two pulleys that touch crosses itself there, although its runs have no length.
- A belt that goes the wrong way around a pin crosses itself, although its loop has no size.
- Where a belt doubles back along itself at a pin, it may come back on either side, whichever way the pin turns.
- A pin's wrap has no length, but its angle is the belt's turn there.
- A lone pulley can't be joined to itself, so it fails with `cannot_join(0, 0)`.
- A drawing's width is the greatest distance across its objects, where a line counts as its two points. Lines are parallel if they drift by no more than the tolerance over that width.
- A circle is taken for a point if one lies within the tolerance of all three objects, and moving them onto it would shrink the circle to it. That circle can be large if they cross at a very shallow angle. It's taken for a straight line if one touches them all within the tolerance, or is parallel to a given line and touches the rest. A circle within a factor of 20 of a given one's size is never taken for either.
- A solution inside or around a given circle differs from it in radius by at least the tolerance.
- A line whose two points are within the tolerance of each other is refused.
- If any allowed combination of sides has infinitely many solutions, so does the whole answer.
- A solution is `outside` a circle of radius 0, unless `around` was asked for. Any larger circle, however small, has its own solutions outside and around it, which are merged only if they're within the tolerance.
- For as long as the belt stays within the tolerance of the wanted length, that's one placement. It's at a turning point if there is one, or else where the length is exact, or else at the stretch's end. If none of those fits, as can happen beside a graze, it's at another place that does. On an arm that sweeps a full turn, that holds across its start too.
- A stretch that keeps the length only by being short is one placement. It's long if it's over a tenth of the distance to the pulley's farthest neighbor. The drawings that keep the length exactly need no such size.
- An arm that makes the belt more than the tolerance too long doesn't fit, even if the arm itself is within the tolerance of one that does.
- An allowed stretch ends where a wrap becomes too little, as it does at a collision. It includes the places that are short by no more than the tolerance.
- Beside a graze, or a neighbor that the moving pulley touches, threading can tilt a run by a few tolerances. A slip that's no greater than that gets no placement, but doesn't end a stretch.
- A stretch that keeps my length only has infinitely many placements if the wraps that change along it are met in full, with no help from the tolerance, along more than a third of it. Otherwise it has one, where the tightest has about the most to spare, or at its turning point if it's a short dip or peak. So two wraps that wind against each other on an arm leave one place until they have half the tolerance to spare, however long the arm.
- In that rule, a drawing within the tolerance of a special case has that case's wraps. None changes as an idler slides along its run, or as an arm pivots on the only other pulley. A belt that goes all the way around a pulley that another touches does so for as long as they count as touching.
- Where the length jumps by over two tolerances, one allowed stretch ends and another begins, so the length on either side can be fitted.
- Two placements tie if their distances from the hint are within the tolerance.
- A pulley that's hemmed in to four tolerances of travel has one placement there, and never infinitely many.
- Each listing of the pulley that moves is put at the placement's center, and keeps its own radius and turn.
- If collisions are allowed, the loop on an idler that's off the belt counts as its wrap, so it can meet a least wrap there.
- An arm is too large for the tolerance if any of its full circle is. A take-up range is refused if its longest belt is too large to be fitted.
- A `Pulley` may gain a field, and an `InputError` a case. A caller's pattern with no `..`, or match with no `else`, then has to name it.
