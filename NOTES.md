# Notes

## Open questions
None.

## Rules that must always hold
1. My weights are never rounded: adding, scaling, shifting and composing are exact.
2. Away from edges, applying a composed stencil gives what applying its parts in turn gives.
3. The accuracy that I'm told comes from the first error term that is exactly nonzero, however small it is.
4. A stencil that I ask for approximates my derivative, from my offsets, at least as accurately as I wanted. I'm refused if no such stencil exists, and only then.
5. An edge version never reads outside my grid and the samples that my conditions add, approximates the same derivative at least as accurately, and keeps every term that I asked it to keep. I'm refused only if no version could.
6. The effect on a wave that I'm told is what applying the stencil does to that wave.
7. A prepared stencil gives just what applying it with edges gives, to the last bit, however often I use it. After I change its values and slopes, it gives just what preparing afresh would.
8. A prepared stencil's matrix and list give just what applying it gives: exactly on fractions, and to rounding on floats. Only the list depends on my values and slopes.
9. When every axis wraps, a composed stencil gives what its parts give in turn at every point, edges included.
10. Each number that I'm shown in decimals is within half a unit of its exact value, in the last place that I asked for.
11. Writing in decimals changes no stencil, and nothing about how it prints in fractions.
12. Finite samples never give me NaN, and give an infinity only where the answer, to rounding, is too large for a float.

## Other rules
- Each weight carries a power of the symbol h, so the sum of a slope and a curvature is reported as that sum, and not as a slope with a large error.
- All axes share one h. For stretched cells, scale each axis's stencil by the ratio. The report is then in the stretched coordinates.
- A wanted accuracy is a minimum, and the answer is as accurate as the offsets allow.
- Accuracy is measured at the offset 0. A shifted central difference approximates the same derivative, but only to first order.
- A stencil that reads only its own point, with one power of h, is exact, and has no error term or order of accuracy. In (1 + h) f[0], the h counts as an error.
- The zero stencil has no analysis, and a request for the zero derivative is refused.
- An exact stencil's report has no accuracy to lose, so in decimals it gets no extra places, and is 0 if its weight rounds to 0.
- A repeated offset adds its weights in a written stencil, and counts once in a request.
- If several stencils are equally accurate on the offsets, the answer is the one that's exact on further monomials, lowest degree and earliest axis first. A 3 by 3 square gives the five-point Laplacian.
- A stencil that already fits its room is its own one-sided version, whatever the edge order. Otherwise that version may reach further inward than the original does.
- If a stencil's series starts at h^p, a one-sided version keeps every term before h^(p + n), where n is the higher of the edge order and the stencil's accuracy. Later terms may change, even those that were put there on purpose, such as added damping.
- A room that's too small is refused with that n as `wanted`. `best` is the highest order that the room can keep, or none if it can't keep the first term.
- If a grid is too small for an edge order above the stencil's accuracy, `best` is the highest order that all of its points can keep. With a lower order or none, it's that of the first point that's refused.
- With conditions, a point's room is counted in the enlarged grid. Only the grid's own points need a version, so only they can be refused.
- Conditions are checked even for an empty grid, and even on a side that the stencil never reads. An empty list of conditions is for the wrong number of axes.
- Only the numbers in a prepared stencil's conditions can change. Another kind of condition is refused, and a change that's refused changes nothing. A stencil that was prepared without conditions has every side free.
- Applying adds up the weights that fall on one sample exactly, as the matrix does. So where they cancel, a NaN or an infinity in that sample doesn't spread.
- What the walls add to a point is summed exactly and rounded once. If that's too large for a float, the values and slopes are refused with `not_finite`.
- Whatever `apply_with_edges` would refuse for a shape, a spacing and conditions is refused when a stencil is prepared for them. After that, applying refuses only a grid of another shape. A grid may start at any point, and keeps its coordinates.
- `apply` keeps each point's coordinates, and gives a value wherever all the samples exist, even outside the grid for a shifted stencil. A grid that's too small gives an empty one.
- The spacing has to be positive. Samples that are NaN or infinite spread as they do in any float arithmetic.
- A point that reads a NaN or an infinity keeps its plain sum, so an infinity beside a product that overflows can give NaN.
- On a grid of floats, a weight that's too large for a float is refused, and one that's too small for a float still counts in full.
- A wave's factor keeps a float's precision however long the wave is, until it's too small for a float and rounds toward zero. Its amplitude ratio and phase error are right even then, and a phase error keeps a float's precision until it's too small for a float itself. A factor or an ideal that's too large for a float is refused, and a ratio that's too large is infinite.
- A wave that's exactly reversed has a phase error of pi, and not -pi.
- Offsets, orders and powers of h are Ints, and a result that would overflow one is refused. So is an edge order whose version would need more than 2^56 samples along an axis with no end. Only time and memory limit the size of anything else. A number of dimensions that no memory could hold, 2^56 or more, panics.
