# Reviews

## 2027-01-09, of 927d3a8
I found no wrong answer and no panic. I found one bug, which is about time.

### Bug: preparing a composed stencil can take minutes
README.md says that a wide stencil in three dimensions takes "from a fraction of a second to many seconds". These times are from `stet build`, on floats.

**Fifty heat steps as one stencil, in two dimensions, with both axes wrapping.**

```stet
bend = Stencil.line(-1, ["1/8", "-1/4", "1/8"])
heat = Stencil.identity(2).add(bend.along(0, 2)).add(bend.along(1, 2))
var fifty = copy heat
for _ in 1..50 { fifty = fifty.compose(heat) }
step = fifty.prepare([128, 128], spacing: 1.0, conditions: [:wrap, :wrap])
```

- Right: a few seconds at most. No point needs a one-sided version. Wrapping the grid by hand and calling `fifty.apply` takes 0.04 s, and the fifty steps in turn take 0.005 s.
- Seen: `prepare` takes 163 s.

**One Runge-Kutta step of eighth-order advection, in a periodic box.**

```stet
slope = Stencil.approximating(Derivative.partial([1]), box([-4], [4]), accuracy: 8).over_h(-1)
change = slope.along(0, 3).add(slope.along(1, 3)).add(slope.along(2, 3)).scale("-1/4")
var rk4 = Stencil.identity(3)
for k in [4, 3, 2, 1] { rk4 = Stencil.identity(3).add(change.compose(rk4).scale(Fraction(1, k))) }
step = rk4.prepare([64, 64, 64], spacing: 1.0, conditions: [:wrap, :wrap, :wrap])
```

- Right: seconds, for the same reason. Wrapping by hand and calling `rk4.apply` takes 0.3 s, and gives the same values to 1e-14.
- Seen: `prepare` takes 163 s and 2.8 GB, and applying it then takes 3 s.

Free sides are slow too, though I have no faster way to the same answer to compare with. On 64^3, I stopped `prepare` after 8 minutes for three eighth-order Laplacians composed. For two, on 50^3, it takes 26 s.

### For the owner to decide
These follow README.md or NOTES.md, but could hurt a user, and the calls give no warning.
1. **Without an edge order, a time step is wrong at an edge, even beside a fixed value.** At a free edge, the heat step `["1/4", "1/2", "1/4"]` becomes `f[0]`, so that point never changes. Take 1 + h^2/10 times the fourth-order curvature, on x^2 with its true values as walls: the first point gains 0.2167 where it should gain 0.2. An edge order of 3 mends both. Yet README.md says that "a wide stencil keeps its accuracy beside a fixed value", and its rod example gives no edge order. Should a step need one?
2. **The README's Lax-Wendroff loop grows on a profile that isn't a line.** From sin(0.3 i) on 41 points, the largest value after 1,000 steps is 150 at edge order 2, and 2,672 at 3. Should the example have a condition at its inflow?
3. **A fixed slope can make a high-order stencil first-order at its wall.** For e^x with h = 1/40, the eighth-order curvature there is off by 5e-3 with the true slope given, and by 2e-11 with a free side. Should a slope keep the accuracy, as a value does?
4. **A time step's `phase_error` is its whole movement.** Its ideal is 1, so the Lax-Wendroff step at k h = 0.1 reports -0.04994. Against the half-cell move that it's meant to make, the error is 0.00006. Should a caller be able to give the ideal?
5. **A report in decimals can have more places than were asked for.** The curvature at 0 places is `Dx^2 + (0.1 Dx^4) h^2 + ...`, where the ticket would leave that power of h out. This is the open question in NOTES.md.

### What I tried
All of it went through a separate program that added the package with `stet add`.
- Against a model in Python's exact fractions, on random input in one to three dimensions: 1,600 requests and 2,400 one-sided versions, with their refusals and `best`; 2,400 grids of floats or fractions, with mixed conditions, changed walls and the matrix; and 1,200 waves. Also 6,000 formulas and reports in up to four dimensions, in fractions and at 0 to 100 places. All agreed.
- Offsets, powers of h, edge orders and places at the ends of Int; grids of 0 to 3 points with each condition; the largest and smallest waves; refused changes of walls; odd text for a fraction; and 5,000 fractions rounded to floats, many near a float's limits.
- Times for large requests. 401 points in a line take 3 s, 150 scattered points 0.3 s, a box of 9^3 1 s, and one of 13^3 28 s.
- The five examples in README.md print what they say.

## 2027-01-09, of 3066b11
This second look at the same code found three more bugs: two about time, and one very small wrong answer. I found no panic.

### Bug: a wave that a composed stencil damps away takes minutes
This asks what's left of the grid's shortest wave after the 1,000 steps that the README's rod takes.

```stet
heat = Stencil.line(-1, ["1/4", "1/2", "1/4"])
var steps = copy heat
for _ in 1..1000 { steps = steps.compose(heat) }
effect = steps.effect_on_wave([pi], spacing: 1.0)
```

- Right: a factor of 0, within seconds. One step's factor is 3.7e-33, so ten steps' is already too small for a float. Composing takes 1 s, and the same call at k = 1 takes 0.2 s. Any stability plot from 0 to pi asks for this wave, and README.md gives no warning.
- Seen: I stopped `effect_on_wave` after 8 minutes, and after 6 minutes for 400 steps. It gives 0 after 4 s for 100 steps, 45 s for 200 and 69 s for 300.

### Bug: asking for a Laplacian on a box in four dimensions takes minutes

```stet
Stencil.approximating(Derivative.laplacian(4), box([-4, -4, -4, -4], [4, 4, 4, 4]), accuracy: 8)
```

- Right: the usual 33-point stencil, within seconds. The same request on just the points along the axes takes 1 ms. README.md offers `box` as the way to list offsets, in any number of dimensions, and gives no warning.
- Seen: a 33-point stencil, after 550 s and 1.5 GB. Sixth order on 7^4 takes 42 s, and fourth order on 5^5 takes 74 s.

### Bug: on a long wave, the phase error of a sum of derivatives is noise

```stet
slope = Stencil.approximating(Derivative.partial([1]), box([-4], [4]), accuracy: 8)
bend = Stencil.approximating(Derivative.partial([2]), box([-4], [4]), accuracy: 8)
error = slope.add(bend).effect_on_wave([1.0], spacing).phase_error()
```

| Spacing | Right | Seen |
|-|-|-|
| 1e-3 | 6.349205e-28 | 6.349210e-28 |
| 1e-4 | 6.3e-36 | 2.3e-31 |
| 1e-6 | 6.3e-52 | 1.8e-27 |
| 1e-8 | 6.3e-68 | 3.1e-23 |

The right values come from summing the weights to 200 digits, and fall as h^8, as the stencil's own report says they should. NOTES.md says that the phase error is right however long the wave is. The miss was never more than 4e-22 radians, so it can't hurt a simulation. But a convergence plot shows the error growing as the grid is refined.

### For the owner to decide
These follow README.md or NOTES.md, but could hurt a user, and the calls give no warning.
1. **Weights that come from floats can lose the whole derivative at an edge.** Write the fourth-order curvature with `Fraction.from_float` of -1/12, 4/3, -5/2, 4/3 and -1/12, over h^2. The weights add up to -1.4e-16, so that's the series' first term, and the curvature counts as its error. On x^2, `apply_with_edges` gives -0.17, 2.17, 2, 2, ..., where each should be 2. An edge order of 6 mends it. Should README.md warn of this?
2. **On stretched cells, a fixed slope has to be stretched too.** NOTES.md says to scale each axis's stencil, and that the report is then in stretched coordinates, but not that a slope is. With cells twice as long in y and h = 1, the Laplacian of f = y is 0.5 and -0.5 at the walls with `:slope(1.0)`. It's 0 only with `:slope(2.0)`. Should the note say so?
3. **On floats, a very wide stencil gives nonsense at a free edge.** The slope of sin x at 0, with h = 0.01, is 0.99999 from the central 41-point stencil, -17.1 from the 61-point one and 8e12 from the 101-point one. A version has to keep the whole accuracy, and its huge weights magnify the rounding. Should a caller be able to ask for less accuracy at the edges?

### What I tried
All of it went through a separate program that added the package with `stet add`. Times are from `stet build`. A release build gives the same phase errors, and takes 36 s for the wave of 200 steps. I didn't repeat the first review's random cases.
- Waves on up to 1,000 composed heat and Lax-Wendroff steps, and scans of a Runge-Kutta step's waves in two and three dimensions, which take 3 and 20 ms a wave.
- Laplacians with their reports and corner versions in 30 and 100 dimensions, and on grids in four to six. Long, thin grids of four million points, with their matrices. Each call took under a second.
- The first review's slow `prepare` shows in one dimension too: `apply_with_edges` takes 50 s for a 201-point slope.
- One prepared stencil used by 32 tasks, and new walls on a copy of it. Neither changes another's answers.
- Formulas in decimals written back as stencils, and a fraction's literal with a hole in it, which stops the build.
- In the importing program, `stet release` and `stet prove deps` pass.
