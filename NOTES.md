# Notes

## Open questions
None.

## Rules that must always hold
1. My weights are never rounded: adding, scaling, shifting and composing are exact, and writing a stencil in decimals doesn't change it.
2. Applying a composed stencil gives what applying its parts in turn gives, away from edges. When every axis wraps, that's at every point.
3. The accuracy that I'm told comes from the first error term that is exactly nonzero, however small it is.
4. A stencil that I ask for approximates my derivative, from my offsets, at least as accurately as I wanted. I'm refused if no such stencil exists, and only then.
5. An edge version never reads outside my grid and the samples that my conditions add, approximates the same derivative at least as accurately, and keeps every term that I asked it to keep. I'm refused only if no version could.
6. The effect on a wave that I'm told is what applying the stencil does to that wave.
7. A prepared stencil gives just what applying it with edges gives, to the last bit, however often I use it. After I change its values and slopes, it gives just what preparing afresh would.
8. A prepared stencil's matrix and list give just what applying it gives: exactly on fractions, and to rounding on floats. Only the list depends on my values and slopes.
9. Each number that I'm shown in decimals is within half a unit of its exact value, in the last place that I asked for.
10. Finite samples never give me NaN, and give an infinity only where the answer, to rounding, is too large for a float.

## Other rules
Stencils and reports:
- Each weight carries a power of the symbol h, so the sum of a slope and a curvature is reported as that sum, and not as a slope with a large error.
- Accuracy is measured at the offset 0. A shifted central difference approximates the same derivative, but only to first order.
- A stencil that reads only its own point, with one power of h, is exact. Its report has no error term or order of accuracy, so in decimals it gets no extra places, and is 0 if its weight rounds to 0. In (1 + h) f[0], the h counts as an error.
- The zero stencil has no analysis, and a request for the zero derivative is refused.
- A repeated offset adds its weights in a written stencil, and counts once in a request.
- A request gets a stencil that's as accurate as its offsets allow. Of several, it gets the one that's exact on further monomials, lowest degree and earliest axis first. A 3 by 3 square gives the five-point Laplacian.

Edges:
- A one-sided version keeps the higher of the edge order and the stencil's accuracy, and may reach further inward than the original to do so. Later terms may change, even those that were put there on purpose, such as added damping.
- Too little room is refused with that higher order as `wanted`. `best` is the highest order that the room can keep, or none if it can't keep the first term. On a grid, only its own points need room. There `best` is what all of them can keep if the edge order is above the stencil's accuracy, and otherwise what the first that's refused can.
- Conditions are checked even for an empty grid, and even on a side that the stencil never reads. An empty list of them is for the wrong number of axes, and leaving them out makes every side free.

Grids:
- The spacing has to be positive.
- A grid may start at any point, and each point keeps its coordinates. `apply` gives a value wherever all the samples exist, even outside the grid for a shifted stencil, and an empty grid if that's nowhere.
- A point that reads a NaN or an infinity keeps its plain sum in floats, so an infinity beside a product that overflows can give NaN. A sample isn't read if the weights that fall on it cancel exactly.
- On floats, what the walls add to a point is summed exactly and rounded once. If that or a weight is too large for a float, it's refused with `not_finite`. A weight that's too small for a float still counts in full when it's applied.

Waves:
- A wave's factor and its phase error each keep a float's precision however long the wave is, until they're too small for a float and round toward zero. The amplitude ratio and the phase error are right even if the factor is that small. A factor or an ideal that's too large for a float is refused, and a ratio that's too large is infinite.
- A wave that's exactly reversed has a phase error of pi, and not -pi.

Limits:
- Offsets, orders and powers of h are Ints, and a result that would overflow one is refused. So is an edge order whose version would need more than 2^56 samples along an axis with no end. Only time and memory limit the size of anything else. A number of dimensions that no memory could hold, 2^56 or more, panics.
