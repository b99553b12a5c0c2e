# Reviews

## 2027-01-09, of 927d3a8
I found no wrong answer and no panic. I found one bug, which is about time.

### Bug: preparing a composed stencil can take minutes
README.md says that a wide stencil in three dimensions takes "from a fraction of a second to many seconds". These times are from `stet build`, on floats.

**Fifty heat steps as one stencil, in two dimensions, with both axes wrapping.**

```stet
bend = Stencil.line(-1, ["1/8", "-1/4", "1/8"])
heat = Stencil.identity(2).add(bend.along(0, 2)).add(bend.along(1, 2))
var fifty = copy heat
for _ in 1..50 { fifty = fifty.compose(heat) }
step = fifty.prepare([128, 128], spacing: 1.0, conditions: [:wrap, :wrap])
```

- Right: a few seconds at most. No point needs a one-sided version. Wrapping the grid by hand and calling `fifty.apply` takes 0.04 s, and the fifty steps in turn take 0.005 s.
- Seen: `prepare` takes 163 s.

**One Runge-Kutta step of eighth-order advection, in a periodic box.**

```stet
slope = Stencil.approximating(Derivative.partial([1]), box([-4], [4]), accuracy: 8).over_h(-1)
change = slope.along(0, 3).add(slope.along(1, 3)).add(slope.along(2, 3)).scale("-1/4")
var rk4 = Stencil.identity(3)
for k in [4, 3, 2, 1] { rk4 = Stencil.identity(3).add(change.compose(rk4).scale(Fraction(1, k))) }
step = rk4.prepare([64, 64, 64], spacing: 1.0, conditions: [:wrap, :wrap, :wrap])
```

- Right: seconds, for the same reason. Wrapping by hand and calling `rk4.apply` takes 0.3 s, and gives the same values to 1e-14.
- Seen: `prepare` takes 163 s and 2.8 GB, and applying it then takes 3 s.

Free sides are slow too, though I have no faster way to the same answer to compare with. On 64^3, I stopped `prepare` after 8 minutes for three eighth-order Laplacians composed. For two, on 50^3, it takes 26 s.

### For the owner to decide
These follow README.md or NOTES.md, but could hurt a user, and the calls give no warning.
1. **Without an edge order, a time step is wrong at an edge, even beside a fixed value.** At a free edge, the heat step `["1/4", "1/2", "1/4"]` becomes `f[0]`, so that point never changes. Take 1 + h^2/10 times the fourth-order curvature, on x^2 with its true values as walls: the first point gains 0.2167 where it should gain 0.2. An edge order of 3 mends both. Yet README.md says that "a wide stencil keeps its accuracy beside a fixed value", and its rod example gives no edge order. Should a step need one?
2. **The README's Lax-Wendroff loop grows on a profile that isn't a line.** From sin(0.3 i) on 41 points, the largest value after 1,000 steps is 150 at edge order 2, and 2,672 at 3. Should the example have a condition at its inflow?
3. **A fixed slope can make a high-order stencil first-order at its wall.** For e^x with h = 1/40, the eighth-order curvature there is off by 5e-3 with the true slope given, and by 2e-11 with a free side. Should a slope keep the accuracy, as a value does?
4. **A time step's `phase_error` is its whole movement.** Its ideal is 1, so the Lax-Wendroff step at k h = 0.1 reports -0.04994. Against the half-cell move that it's meant to make, the error is 0.00006. Should a caller be able to give the ideal?
5. **A report in decimals can have more places than were asked for.** The curvature at 0 places is `Dx^2 + (0.1 Dx^4) h^2 + ...`, where the ticket would leave that power of h out. This is the open question in NOTES.md.

### What I tried
All of it went through a separate program that added the package with `stet add`.
- Against a model in Python's exact fractions, on random input in one to three dimensions: 1,600 requests and 2,400 one-sided versions, with their refusals and `best`; 2,400 grids of floats or fractions, with mixed conditions, changed walls and the matrix; and 1,200 waves. Also 6,000 formulas and reports in up to four dimensions, in fractions and at 0 to 100 places. All agreed.
- Offsets, powers of h, edge orders and places at the ends of Int; grids of 0 to 3 points with each condition; the largest and smallest waves; refused changes of walls; odd text for a fraction; and 5,000 fractions rounded to floats, many near a float's limits.
- Times for large requests. 401 points in a line take 3 s, 150 scattered points 0.3 s, a box of 9^3 1 s, and one of 13^3 28 s.
- The five examples in README.md print what they say.
