# Notes

## Open questions
- **Where does the grid's spacing go?** SPEC.md doesn't say. Here each weight carries a power of a symbolic spacing h, so that the sum of a slope and a curvature is reported as that sum, and not as a slope with a large error.
- **May each axis have its own spacing?** Here all axes share one h. For stretched cells, scale each axis's stencil by the ratio. The report is then in the stretched coordinates.
- **What if the offsets allow more accuracy than was asked for?** Here the wanted accuracy is a minimum, and the answer is as accurate as the offsets allow.

## Rules that must always hold
1. My weights are never rounded: adding, scaling, shifting and composing are exact.
2. Away from edges, applying a composed stencil gives what applying its parts in turn gives.
3. The accuracy that I'm told comes from the first error term that is exactly nonzero, however small it is.
4. A stencil that I ask for approximates my derivative, from my offsets, at least as accurately as I wanted. I'm refused if no such stencil exists, and only then.
5. An edge version never reads outside my grid, and approximates the same derivative at least as accurately.
6. The effect on a wave that I'm told is what applying the stencil does to that wave.
