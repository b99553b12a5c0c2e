# Notes

## Open questions
- **Should an edge version keep terms that shrink with h on purpose?** Here they count as error, and may be changed or dropped without a warning. At an edge, a heat step whose time step is h^2 / 4 becomes plain f[0], and so does the smoother [1/4, 1/2, 1/4]. The alternative is to let the caller ask for a higher accuracy at the edge than the stencil's own.
- **Should a simulation be able to keep its edge versions between steps?** Here `apply_with_edges` derives and checks them again on each call. For an eighth-order Laplacian on a grid of 50^3, that takes about 0.35 s where `apply` takes 1 ms, and for that Laplacian composed with itself about 40 s. The alternative is a new value that's prepared once for a shape and a spacing.
- **Where does the grid's spacing go?** SPEC.md doesn't say. Here each weight carries a power of a symbolic spacing h, so that the sum of a slope and a curvature is reported as that sum, and not as a slope with a large error.
- **May each axis have its own spacing?** Here all axes share one h. For stretched cells, scale each axis's stencil by the ratio. The report is then in the stretched coordinates.
- **What if the offsets allow more accuracy than was asked for?** Here the wanted accuracy is a minimum, and the answer is as accurate as the offsets allow.

## Rules that must always hold
1. My weights are never rounded: adding, scaling, shifting and composing are exact.
2. Away from edges, applying a composed stencil gives what applying its parts in turn gives.
3. The accuracy that I'm told comes from the first error term that is exactly nonzero, however small it is.
4. A stencil that I ask for approximates my derivative, from my offsets, at least as accurately as I wanted. I'm refused if no such stencil exists, and only then.
5. An edge version never reads outside my grid, and approximates the same derivative at least as accurately.
6. The effect on a wave that I'm told is what applying the stencil does to that wave.

## Other rules
- Accuracy is measured at the offset 0. A shifted central difference approximates the same derivative, but only to first order.
- A stencil that reads only its own point, with one power of h, is exact, and has no error term or order of accuracy. In (1 + h) f[0], the h counts as an error.
- The zero stencil has no analysis, and a request for the zero derivative is refused.
- A repeated offset adds its weights in a written stencil, and counts once in a request.
- If several stencils are equally accurate on the offsets, the answer is the one that's exact on further monomials, lowest degree and earliest axis first. A 3 by 3 square gives the five-point Laplacian.
- A stencil that already fits its room is its own one-sided version. Otherwise that version may reach further inward than the original does.
- A one-sided version keeps the derivative and the order of accuracy, but not the error terms, even those that were put there on purpose, such as added damping.
- `apply` keeps each point's coordinates, and gives a value wherever all the samples exist, even outside the grid for a shifted stencil. A grid that's too small gives an empty one.
- The spacing has to be positive. Samples that are NaN or infinite spread as they do in any float arithmetic.
- On a grid of floats, a weight that's too large for a float is refused, and one that's too small for a float still counts in full.
- A wave's factor keeps a float's precision however long the wave is, until it's too small for a float and rounds toward zero. Its amplitude ratio and phase error are right even then. A factor or an ideal that's too large for a float is refused, and a ratio that's too large is infinite.
- A wave that's exactly reversed has a phase error of pi, and not -pi.
- Offsets, orders and powers of h are Ints, and a result that would overflow one is refused. Only time and memory limit the size of anything else. A number of dimensions that no memory could hold, 2^56 or more, panics.
