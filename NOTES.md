# Notes

## Open questions
- Should a belt that collides with something be refused? The spec only names pairs that can't be joined, and a crossed belt is legitimate. So a run may cross another run or a third pulley, and an idler that the belt doesn't reach gets a loop of nearly a full turn.
- What should a pinch roller get if it presses on a wrap, and not on a run? It has no place for a run of its own, so it gets a loop of nearly a full turn, unless it's so near the wrap's end that the belt hardly bends. The alternatives are to refuse it, or to give it no wrap and let the runs overlap.
- Is "nearest to a hint" measured to a solution's outline or to its center? It's the outline here, since that's what a person points at.
- Does a given circle touch itself? Here it doesn't, since it would have no side and no contact point.
- What should become of a solution that's too large for floats to place within the tolerance? It can't be returned, so the call fails, unless it's far outside the drawing and there are others. Then it's left out without a word, even if it's the nearest to the hint, which is the one exception to rules 3 and 5. The x axis with the points (0, 50) and (100, 50.01) is such a drawing. The alternatives are to fail on these ordinary drawings, or to add a case to `Answer`. README.md has the limits.

## Rules that must always hold
1. Every solution touches each object that I gave within the tolerance, at its contact point and on the side that its label states.
2. If I ask for a side, I get only solutions on that side.
3. No solution is missing, and none is listed twice.
4. "No solution" and "infinitely many" are never mistaken for each other or for a list, even if my drawing has been turned or moved and its numbers rounded.
5. The solution nearest to my hint comes first.
6. A belt has exactly one straight run per pulley, or names the pair that it can't join.
7. A belt's length is that of its runs and wraps, which join up into one loop. A pulley that it only grazes adds nothing.
8. Rounding my drawing within the tolerance never turns a point where the objects cross into a circle, unless that's within a factor of 20 of a given circle's size.

## Other rules
- Where two circles touch, their shared line could be labeled in either direction. It's listed once, passing the first circle on its left, unless the other side was asked for.
- A pulley that the belt only grazes has a wrap of 0, and not a full turn. That includes any row of idlers that one straight run touches in order, within the tolerance. It also includes a roller just beyond the end of such a run, if the belt hardly bends there.
- A belt goes all the way around a pulley that has no run on either side and no bend, unless a larger neighbor turns the same way.
- A belt is never left with no turn at all. If counting its grazes as 0 would do that, each bend is taken as it is.
- A pin's wrap has no length, but its angle is the belt's turn there.
- A lone pulley can't be joined to itself, so it fails with `cannot_join(0, 0)`.
- A drawing's width is the greatest distance across its objects, where a line counts as its two points. Lines are parallel if they drift by no more than the tolerance over that width.
- A circle is taken for a point if one lies within the tolerance of all three objects, and moving them onto it would shrink the circle to it. That circle can be large if they cross at a very shallow angle. It's taken for a straight line if one touches them all within the tolerance, or is parallel to a given line and touches the rest. A circle within a factor of 20 of a given one's size is never taken for either.
- A solution inside or around a given circle differs from it in radius by at least the tolerance.
- A line whose two points are within the tolerance of each other is refused.
- If any allowed combination of sides has infinitely many solutions, so does the whole answer.
- A solution is `outside` a circle of radius 0, unless `around` was asked for. Any larger circle, however small, has its own solutions outside and around it, which are merged only if they're within the tolerance.
