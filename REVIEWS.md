# Reviews

## 2027-01-08, at d34b14d
There are two bugs, both rare, and both in `fit_belt` where one run grazes several idlers. A pulley is (x, y, radius, turn), the tolerance is 1e-6, and collisions aren't allowed unless it says so.

### Bugs, worst first
1. **A belt that fits as drawn gets `no_solution`.**
   - Input: (0, 0, 10, cw), (35, 15, 5, ccw), (75, 15, 5, ccw), (100, 0, 10, cw), (20, -13, 5, ccw), with no least wraps. Move position 0 on `slot(0, 10, 0, -10)`, to fit 262.959263. That's the drawing's own length, to six decimals.
   - Right answer: one placement, at about (0, 0). `thread_belt` gives 262.95926266 there, with no collisions, and the allowed stretch ends two tolerances further on. NOTES.md's rule 13 says that none is missing, and "For as long as the belt stays within the tolerance of the wanted length, that's one placement".
   - What it did: `no_solution`. It does find the placement on the first half of that slot, `slot(0, 10, 0, 0)`, and on the whole slot if either upper idler is left out. Fitting 262.96 at a tolerance of 0.001 also fails on the whole slot and succeeds on the half. It happened in 13 of 100,000 such drawings with whole coordinates.
2. **A least wrap turns one placement into three.**
   - Input: (0, 0, 10, cw), (29.9130376, 30.4993473, 5, ccw), (43.202298, 25.662452, 5, cw), (78.1867547, 45.2861059, 2, cw), (90.6307787, 42.2618262, 10, cw), where the last needs pi. Move position 2 on `arm(41.0892067, 30.193991, 5, 4.5, 1)`, to fit 262.831853. That's a run past idlers at (40, 15), (50, 5) and (90, 8), turned by 25 degrees and saved to seven decimals.
   - Right answer: one placement, at travel 3.2436. That's what it gives with no least wrap, and what the unturned drawing gives with one. The ticket only has a least wrap take placements away, and rule 13 says that none is listed twice, however the drawing is turned.
   - What it did: three, at travels 3.2364, 3.2436 and 3.2508, so an extra one comes first. Each has the right length. A least wrap added placements like this in 3 of 155,000 turned and rounded drawings.

### Known gaps, for the owner to decide
- **Rounding can turn "infinitely many" into "no solution".** Take (0, 0, 10, cw), (50, 10, 5, ccw), (100, 0, 10, cw), and fit the idler to 200 + 20 pi on `slot(20, 15, 80, 15)`. Turned by a whole number of degrees and saved to six decimals, it loses its `infinitely_many` at 32 of the 360 angles. At 22 degrees the belt is 1.1 tolerances short, so rule 14 asks for `no_solution`, and rule 4 forbids it. Should rule 4 give way?
- **A least wrap that's met at just one angle can give "infinitely many".** Take (0, 0, 10, cw), M, (150, 0, 10, cw), M, where M is (50, 0, 30, cw) and both listings need the wrap that they're drawn with. Fit position 2 to the drawn length on `arm(50, 0, 100, -0.5, 1)`. Only about seven tolerances of travel grip, but the answer is `infinitely_many`, so the caller isn't told where.
- **An idler that's off the belt can count as gripping,** if collisions are allowed. If the idler in the first gap needs 2.1, fitting 295 on `slot(50, 30, 50, -10)` gives (50, 21.181), where its loop counts as a wrap of 6.04. Someone who allows collisions for a crossed belt gets such places too.
- **A drawn belt can't be asked whether it slips.** `thread_belt` gives no warning, as the ticket wants, so a caller has to write out the rule about the rim.
- **The circle that's nearest to the hint can be left out with no warning.** The circles (0, 0, r10), (100, 0.00001, r10) and (200, 0, r10), with the hint (50, 10), give six of their eight. The tiny circle that README.md describes is also lost, as it says.
- **An old caller's pattern `Pulley { circle, turn }` no longer compiles.** That's NOTES.md's second open question.

### What was tried
All of it went through a caller that isn't committed. Nothing panicked.
- 430,000 fits were built from a known placement, with least wraps at and just around its own wraps, on grids and on ordinary drives. They had pins and repeated listings, and tolerances from 1e-10 to 0.1, and were turned and moved by up to 9e7. None lost its fit, both ends of every range could be fitted, and nothing beyond them could.
- 430,000 more fits were compared with a scan of the track. It showed no missing placement, though in two the length was flat and the placement was at the end of that stretch. On the grids in these two sets, eight fits with least wraps and collisions allowed had a second placement within ten tolerances of the first.
- 500,000 circles were planted. As many grid drawings of circles and lines were turned and reordered, and their solutions used as targets, and no count changed. Of the planted ones, 201 failed and 145 had no solution within 2%. The three of each that I read fit README.md's limits on very large circles and on objects that nearly touch.
- Bad least wraps are refused by all three calls. The slowest of 78,000 fits of 12 pulleys took 11 ms, and a ring of 200 took 0.6 s.

## 2027-01-08, at e6140af
This looked where the review above didn't: at lines that are given by short segments, at chained constructions, and at threading and collisions on their own. Both of that review's bugs still happen. The tolerance is 1e-6, and turns are about (0, 0).

### One more bug
**Rounding a drawing changes the answer of `tangent_circles` if a line is used well beyond its two points.** It's common in such drawings, and README.md's own example gives its floor as `line(0, 0, 1, 0)`. No point below moved by as much as the tolerance, and at seven decimals none moved by a tenth of it. It shows in three ways, worst first.
1. **An ordinary arc gets `no_solution`, or is listed twice.**
   - Input: `:left_of(line(0, 0, 0.9986295, 0.052336))`, and the points (29.958886, 1.5700787) and (39.4218218, 12.0797336). That's an arc that leaves that floor at (30, 0) and passes through (40, 10), turned by 3 degrees and saved to seven decimals.
   - Right answer: one circle of radius 10, at (29.436, 11.556), by NOTES.md's rule 4. That's what it gives if the same floor was drawn as `line(0, 0, 100, 0)`.
   - What it did: `no_solution`. That happened at 64 of the 360 whole angles, and another 64 gave two circles, such as radii 9.995 and 10.005. At six decimals, 336 angles were wrong, and so were 56 with a floor of length 10.
2. **A point where three lines cross becomes four circles.**
   - Input: `line(49.931477, 2.616798, 59.917772, 3.140157)`, `line(-2.616798, 49.931477, -3.140157, 59.917772)` and `line(27.865448, 41.51526, 33.438537, 49.818312)`, on any side. Those are three spokes that run from 50 to 60 away from (0, 0), turned by 3 degrees and saved to six decimals.
   - Right answer: `no_solution`. Rule 8 says that rounding within the tolerance never turns a crossing into a circle.
   - What it did: four specks, of radius 0.000003 to 0.000016. It gave four at 216 of the 360 angles. Spokes from 100 to 105 gave four at 44 angles even at seven decimals.
3. **"Infinitely many" becomes "no solution", or a list.**
   - Input: `line(0, 0, 9.986295, 0.52336)`, `line(89.876658, 4.710236, 99.862953, 5.233596)` and `line(-0.52336, 9.986295, 9.462936, 10.509655)`, on any side. Those are two pieces of one wall, and a wall that faces it 10 away, turned by 3 degrees and saved to six decimals.
   - Right answer: `infinitely_many`, by rule 4, since a circle of radius 5 slides between the walls.
   - What it did: `no_solution`. Of the 360 angles, 68 gave that, 212 gave a list and 16 failed with `tolerance_too_fine`. At seven decimals, 32 gave a list.

None of these happened at nine decimals. The first two answers are right for the rounded numbers taken exactly, and README.md only speaks of objects that touch within the tolerance. So the owner could instead narrow rules 4 and 8, but nothing warns a caller today to give a line by points that span the drawing.

### Known gaps, for the owner to decide
- **A rounded drawing can fail where it should have no solution.** Take three lines from x = 0 to 100, at y = 0, 10 and 20. Turned and saved to six decimals, they fail at 64 of the 360 angles with "the tolerance is too fine for numbers of this size", although no given number is over 102. README.md allows that failure for an enormous solution.
- **A placeholder for the moving pulley can move another one too.** README.md says that it needn't have been drawn on the track. Take (0, 0, 10, cw), (0, 100, 10, cw), (1, 0, 10, cw), (100, 0, 10, cw), and fit position 2 to 480 on `slot(80, 100, 150, 100)`. That gives (115.910, 100). With (0, 0) in place of (1, 0), there's `no_solution` and no range, since it counts as a listing of pulley 0, as the rule on listings asks.

### What was tried
All of it went through a caller that isn't committed, which took the package by `stet add`. Nothing panicked.
- **Circles.** 146,000 grid drawings with long lines, some with sides, had the same lists as a separate solver with 120 digits. Each kept its count when turned and saved to seven and nine decimals, and a solution's contact point worked as a target. 87,000 random drawings lost no circle of radius 1 to 300, at tolerances up to 0.01.
- **Near misses.** In 334,000 drawings with sizes from 1e-5 to 1e7, every circle touched as labeled, measured with 120 digits. Reversing the targets and their lines changed the count or the kind of answer in 17. The two that I read had a very short line that nearly lay along another.
- **Chains.** Apollonian gaskets with 200,000 circles in all matched Descartes' formula, even with each result saved to six decimals. Pappus and Ford chains kept their radii for 7,000 steps, down to the tolerance.
- **Lines.** 200,000 pairs of circles, with sides and hints, matched a formula.
- **Belts.** 258,000 grid belts, with pins and repeated listings, kept their length and their collisions when turned and saved to seven decimals. Threaded backward from another pulley, 5e6 away, they kept their length and whether they lay flat. 150,000 rows of grazing idlers, most with one pressed in, gained no loop at tolerances of 0.01 and 0.1.
- **Fits.** 270,000 were compared with the same belt listed backward, and with the same track run backward. Six differed. In the three that I read, two pulleys touch and the length is flat, and the one placement moved along that flat stretch.
- **Time.** Ranges for serpentines, conveyors, stars and tangles took up to 8 ms with 12 pulleys, and 2 s with 100. Listing 499,500 collisions of 1,000 pulleys took half a second.
