# Reviews

## 2027-01-09, of 62f593a

### What I tried
- 40,000 samples of up to 9 items, through a caller outside the project, against a separate model in Python. They had Ints up to their limits, cosine distance, powers of a true distance, copies, ties, negatives, infinity, the largest and smallest floats, and six tolerances. I compared the verdicts, counts, printed digits, harms, searches, trials, costs and repair, and followed each recommended recipe from its words. Nothing panicked. Apart from what's below, about 16 samples differed, each in a logarithm's or an angle's trial with `relative` at 0. Those I looked at were exact ties, such as ln 2 + ln 3 = ln 6, which a last digit decides.
- The gap in the proof that sound triangles lose no neighbor: 1,288 such samples had a negative distance or one of 1e50 or more, and none lost any.
- 400 items in 19 setups, with all ties, 200 pivots, every neighbor or every violation listed. The slowest took 10 s. Four samples of 1,000 items took 2 to 51 s.
- README.md's example, which prints what it says.

### Bugs
**1. With no tolerance, a triangle can be printed with numbers that don't break it.** This is minor, since the verdict and the data are right.
- Input: three items with symmetric floats d(a, b) = 0.3, d(b, c) = 0.7 and d(a, c) = 1.0, each at 0 from itself, and `Tolerance { relative: 0.0 }`.
- The right answer: words that show the miss, such as 0.29999999999999999 and 0.69999999999999996 for the legs. Rule 1 in NOTES.md says that a violation's distances "still break it as they're printed", and README.md says that a violation has as many digits as show it.
- What it did: under Triangles it printed "d(a, c) = 1, but d(a, b) = 0.3 and d(b, c) = 0.7". Those add up to 1, both on paper and with `+`, so it reads as a false accusation. Under Pruning, the same 1 and 0.7 are said to rule out a radius of 0.3. With 0.1, 0.7 and 0.8 it prints "d(a, c) = 0.8, but d(a, b) = 0.1 and d(b, c) = 0.7".

### For the owner to decide
Each of these follows README.md or NOTES.md, but could hurt a user. Distances are symmetric floats with the default options, unless it says otherwise.
1. **A recommended constant can erase every real distance, and its line shows no cost.** Take d(a, b) = 0.1, d(b, c) = 0.2, d(a, d) = 0.3, d(b, d) = 0.25 and d(c, d) = 0.15, with d(a, c) = 1e18 for "no route", and 1 neighbor. It recommends "d + 1000000000000000000 for different items", as "a metric" with "searches changed: 0 of 4". The five real distances then all round to the same float, so no search can tell which item is nearest. Gaining a tie counts as no change.
2. **A recipe that isn't recommended can be called a metric and fail as it's printed.** With 1, 1 and 3.0004, a line says "d + 1 for different items: a metric". Adding 1 leaves the triangle broken. README.md warns of this, but a pasted report doesn't.
3. **The recommended recipe can be called a metric and only pass within the tolerance.** With 0.1, 0.1 and 1000000000400, it's "d + 1000000000000 for different items: a metric", which leaves a miss of about 400.
4. **The harms under Symmetry and Hierarchy can be untrue as they're printed.** With d(a, b) = 1 and d(b, a) = 1/3, an index "leaves a out of a search within 0.3333 of b", but a isn't within that. With 1/3, 1/3 and 0.5, "single-linkage clustering at 0.3333 puts a with c", but at that height it joins nothing.
5. **A last digit of asymmetry can leave no recommendation.** With d(a, b) = -0.9, d(b, a) = -0.9000000000000001 and 1 for the other pairs of three items, symmetry holds within the tolerance, so nothing is tried to mend it. The constant then fails on symmetry, and the report says "Recommended: none of these". With -0.9 both ways, it recommends d + 0.9.
6. **Whole numbers that are returned as F64 count as floats.** With 1e9, 1e9 and 2000000001.0, triangles hold within the tolerance, and 987654.0 is printed as 987700. SPEC.md and the ticket could be read as covering those too.
7. **The repair can leave copies apart, and its line doesn't say so.** Two equal items at the Int distance 5 are still at 5 in the repaired table, which breaks identity.
8. **An `==` that isn't transitive gives a false violation, with no warning in the report.** Take 0, 1 and 2, equal if they differ by at most 1, at distance 0 if equal and otherwise 1. Separation is said to be broken by d(1, 2) = 0, though those items are equal.

## 2027-01-09, of 30e1ca1

A second review of the same code, which looks where the first didn't.

### What I tried
- 8,000 samples of 10 to 36 items, so that the default pivots leave something to skip, against a new model in Python. They used homemade distances: time warping, normalized and one-way edit distances, Dice, Bray-Curtis, Kullback-Leibler, negated similarities, and the largest Int or float for "no route". Half had copies. I compared the counts of broken pairs, the searches and the repair's line for Ints, and followed each recommended recipe from its words. Nothing differed.
- The calls that run one step alone: about 14,500 trials with odd steps in any order, such as a constant that's NaN, infinite, negative or at an Int's limit. None panicked, and those on floats agreed with `adjusted`, `curved` and `check`. On 300 more samples, a report's parts equaled the steps run alone, and repairing a repair changed nothing.
- The package as a dependency of another project, in its builds, its tests and `stet prove deps`. Items were texts, tuples and lists, and the functions had effects or returned a ranged Int. All of that worked.
- Memory, which the first review left out. Full reports on 1,000 items took 33 to 42 MB, as README.md says. Kullback-Leibler with `absolute` set makes all 36 trials, and took 90 s, which is above README.md's 55. Listing every violation of 400 items took 320 MB.

### Bugs
**1. Near the largest float, a triangle can be printed with numbers that don't break it.** This is very minor: the verdict and the data are right, and few users have such distances. Unlike the first review's bug, it happens with the default options.
- Input: three items with symmetric floats d(a, b) = 1.7966e308, d(b, c) = 1.04e305 and d(a, c) = `F64.max_value()`, each at 0 from itself.
- The right answer: five digits, which are 1.7977e+308, 1.7966e+308 and 1.04e+305. Rule 1 in NOTES.md says that a violation's distances "still break it as they're printed".
- What it did: under Triangles it printed "d(a, c) = 1.798e+308, but d(a, b) = 1.797e+308 and d(b, c) = 1.04e+305". Those legs add up to 1.79804e+308, so the printed triangle holds.

### For the owner to decide
Each of these follows README.md or NOTES.md, but could hurt a user. The options are the defaults.
1. **The recommendation can put every pair at the same distance, and its line shows no change.** Take the hours 0 to 23, with the Int distance "hours from a until b". It recommends "d(a, b) + d(b, a)", as "a metric" with "searches changed: 0 of 24", though that's 24 for every pair. The shorter direction is the usual distance on a clock and skips 49%, but loses because it changes all 24 searches. Likewise on a one-way street of 12 stops, with infinity for going back, the recommended "max(d(a, b), d(b, a))" makes every pair infinite. As in the first review's case 1, gaining a tie counts as no change, but here it takes no huge number or rounding.
2. **"Wrong searches: 0" assumes that your search allows for the tolerance.** Take |a - b| on 0, 0.1, … 2.9. Triangles hold within the tolerance, and the report says "Wrong searches: 0 of 30", with no warning. A search that just compares the bound with the radius loses a neighbor in 12 of the 30. For example, the one within 0.29999999999999993 of 0.9 loses 1.2, ruled out by 0.2.
3. **It also assumes that your index keeps both directions.** Take the Ints 0 to 11, at b - a going up and twice the gap going down. Symmetry is reported as broken, but the report says "Wrong searches: 0 of 12". An index with the usual bound, |d(query, pivot) - d(item, pivot)|, loses a neighbor in 5 of them. README.md speaks of "either bound", and doesn't say what the two are.
4. **A zero and an infinity together can leave no recommendation, though two of the usual steps would do.** With the symmetric floats d(a, b) = 0, d(b, c) = 1 and d(a, c) infinite, it says "Recommended: none of these". Applying d / (1 + d) and then adding 0.5 gives a metric, but a constant is never tried after a curve.
5. **Noise in cosine distance gets much worse advice, and the report doesn't mention `absolute`.** On 1,000 vectors, some of them parallel, distances such as -2.22e-16 put every curve out of range. It recommends a constant that skips 31% of the distances. With `absolute` at 1e-12, it recommends the angle, which skips 98%. Only README.md says to set it.
