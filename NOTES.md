# Notes

## Open questions
- Does a belt cross itself where it goes the wrong way around a pin? Its loop has no size, so the drawing looks flat. Here it does cross, as it would on the smallest pulley, since an idler that the belt doesn't reach always gives a collision.

## Rules that must always hold
1. Every solution touches each object that I gave within the tolerance, at its contact point and on the side that its label states.
2. If I ask for a side, I get only solutions on that side.
3. No solution is missing, and none is listed twice. README.md gives the two exceptions: an enormous, remote circle, and a tiny one at a point that the objects share.
4. "No solution" and "infinitely many" are never mistaken for each other or for a list, even if my drawing has been turned or moved and its numbers rounded.
5. Of the solutions that are returned, the one whose outline is nearest to my hint comes first.
6. A belt has exactly one straight run per pulley, or names the pair that it can't join.
7. A belt's length is that of its runs and wraps, which join up into one loop. A pulley that it only grazes adds nothing.
8. Rounding my drawing within the tolerance never turns a point where the objects cross into a circle, unless that's within a factor of 20 of a given circle's size.
9. If a belt has no collisions, I can lay it flat as drawn: it passes through no pulley, and never crosses itself.
10. A belt that I can lay flat has no collisions, however the drawing is turned or moved.
11. An idler that the belt doesn't reach, or a roller that presses on a wrap, keeps its loop and gives at least one collision, however slight the miss. A pulley that's only grazed or nipped adds no crossing.

## Other rules
- Where two circles touch, their shared line could be labeled in either direction. It's listed once, passing the first circle on its left, unless the other side was asked for.
- A pulley that the belt only grazes has a wrap of 0, and not a full turn. That includes any row of idlers that one straight run touches in order, within the tolerance. It also includes a roller just beyond the end of such a run, if the belt hardly bends there.
- A belt goes all the way around a pulley that has no run on either side and no bend, unless a larger neighbor turns the same way.
- A belt is never left with no turn at all. If counting its grazes as 0 would do that, each bend is taken as it is.
- Runs that lie along each other do cross if the belt comes in on one side of itself and leaves on the other. A crossing that's on several runs is named once, by the first pair.
- A run is measured against each listing of a pulley. So if one listing is both moved and enlarged by nearly the tolerance, the other's runs can cut it.
- A crossed belt on two pulleys that touch crosses itself there, although its runs have no length.
- Where a belt doubles back along itself at a pin, it may come back on either side, whichever way the pin turns.
- A pin's wrap has no length, but its angle is the belt's turn there.
- A lone pulley can't be joined to itself, so it fails with `cannot_join(0, 0)`.
- A drawing's width is the greatest distance across its objects, where a line counts as its two points. Lines are parallel if they drift by no more than the tolerance over that width.
- A circle is taken for a point if one lies within the tolerance of all three objects, and moving them onto it would shrink the circle to it. That circle can be large if they cross at a very shallow angle. It's taken for a straight line if one touches them all within the tolerance, or is parallel to a given line and touches the rest. A circle within a factor of 20 of a given one's size is never taken for either.
- A solution inside or around a given circle differs from it in radius by at least the tolerance.
- A line whose two points are within the tolerance of each other is refused.
- If any allowed combination of sides has infinitely many solutions, so does the whole answer.
- A solution is `outside` a circle of radius 0, unless `around` was asked for. Any larger circle, however small, has its own solutions outside and around it, which are merged only if they're within the tolerance.
