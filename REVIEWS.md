# Reviews

## 2027-01-08, at d34b14d
There are two bugs, both rare, and both in `fit_belt` where one run grazes several idlers. A pulley is (x, y, radius, turn), the tolerance is 1e-6, and collisions aren't allowed unless it says so.

### Bugs, worst first
1. **A belt that fits as drawn gets `no_solution`.**
   - Input: (0, 0, 10, cw), (35, 15, 5, ccw), (75, 15, 5, ccw), (100, 0, 10, cw), (20, -13, 5, ccw), with no least wraps. Move position 0 on `slot(0, 10, 0, -10)`, to fit 262.959263. That's the drawing's own length, to six decimals.
   - Right answer: one placement, at about (0, 0). `thread_belt` gives 262.95926266 there, with no collisions, and the allowed stretch ends two tolerances further on. NOTES.md's rule 13 says that none is missing, and "For as long as the belt stays within the tolerance of the wanted length, that's one placement".
   - What it did: `no_solution`. It does find the placement on the first half of that slot, `slot(0, 10, 0, 0)`, and on the whole slot if either upper idler is left out. Fitting 262.96 at a tolerance of 0.001 also fails on the whole slot and succeeds on the half. It happened in 13 of 100,000 such drawings with whole coordinates.
2. **A least wrap turns one placement into three.**
   - Input: (0, 0, 10, cw), (29.9130376, 30.4993473, 5, ccw), (43.202298, 25.662452, 5, cw), (78.1867547, 45.2861059, 2, cw), (90.6307787, 42.2618262, 10, cw), where the last needs pi. Move position 2 on `arm(41.0892067, 30.193991, 5, 4.5, 1)`, to fit 262.831853. That's a run past idlers at (40, 15), (50, 5) and (90, 8), turned by 25 degrees and saved to seven decimals.
   - Right answer: one placement, at travel 3.2436. That's what it gives with no least wrap, and what the unturned drawing gives with one. The ticket only has a least wrap take placements away, and rule 13 says that none is listed twice, however the drawing is turned.
   - What it did: three, at travels 3.2364, 3.2436 and 3.2508, so an extra one comes first. Each has the right length. A least wrap added placements like this in 3 of 155,000 turned and rounded drawings.

### Known gaps, for the owner to decide
- **Rounding can turn "infinitely many" into "no solution".** Take (0, 0, 10, cw), (50, 10, 5, ccw), (100, 0, 10, cw), and fit the idler to 200 + 20 pi on `slot(20, 15, 80, 15)`. Turned by a whole number of degrees and saved to six decimals, it loses its `infinitely_many` at 32 of the 360 angles. At 22 degrees the belt is 1.1 tolerances short, so rule 14 asks for `no_solution`, and rule 4 forbids it. Should rule 4 give way?
- **A least wrap that's met at just one angle can give "infinitely many".** Take (0, 0, 10, cw), M, (150, 0, 10, cw), M, where M is (50, 0, 30, cw) and both listings need the wrap that they're drawn with. Fit position 2 to the drawn length on `arm(50, 0, 100, -0.5, 1)`. Only about seven tolerances of travel grip, but the answer is `infinitely_many`, so the caller isn't told where.
- **An idler that's off the belt can count as gripping,** if collisions are allowed. If the idler in the first gap needs 2.1, fitting 295 on `slot(50, 30, 50, -10)` gives (50, 21.181), where its loop counts as a wrap of 6.04. Someone who allows collisions for a crossed belt gets such places too.
- **A drawn belt can't be asked whether it slips.** `thread_belt` gives no warning, as the ticket wants, so a caller has to write out the rule about the rim.
- **The circle that's nearest to the hint can be left out with no warning.** The circles (0, 0, r10), (100, 0.00001, r10) and (200, 0, r10), with the hint (50, 10), give six of their eight. The tiny circle that README.md describes is also lost, as it says.
- **An old caller's pattern `Pulley { circle, turn }` no longer compiles.** That's NOTES.md's second open question.

### What was tried
All of it went through a caller that isn't committed. Nothing panicked.
- 430,000 fits were built from a known placement, with least wraps at and just around its own wraps, on grids and on ordinary drives. They had pins and repeated listings, and tolerances from 1e-10 to 0.1, and were turned and moved by up to 9e7. None lost its fit, both ends of every range could be fitted, and nothing beyond them could.
- 430,000 more fits were compared with a scan of the track. It showed no missing placement, though in two the length was flat and the placement was at the end of that stretch. On the grids in these two sets, eight fits with least wraps and collisions allowed had a second placement within ten tolerances of the first.
- 500,000 circles were planted. As many grid drawings of circles and lines were turned and reordered, and their solutions used as targets, and no count changed. Of the planted ones, 201 failed and 145 had no solution within 2%. The three of each that I read fit README.md's limits on very large circles and on objects that nearly touch.
- Bad least wraps are refused by all three calls. The slowest of 78,000 fits of 12 pulleys took 11 ms, and a ring of 200 took 0.6 s.
