// Finite-difference stencils as values.

pub module

import ./src/fraction

pub type Fraction = fraction.Fraction
