// Finds weights by differentiating the polynomial that passes through the samples.
//
// Being exact on one monomial, such as x^2 y, is one linear equation in the weights. Monomials are
// tried from the lowest degree up, and each whose equation is independent of the earlier ones is
// kept, until there's one for each point. A skipped equation is settled by those before it. So if
// any weights are exact up to some degree, these are.
//
// On a whole box, the monomials that are kept are just those whose exponent on each axis is below
// the box's number of steps there. So the same weights can be found an axis at a time.

import big { Integer }
import ./fraction { Fraction }
import ./integers { divide_exactly, factorials, gcd }
import ./polynomial { Monomial, Polynomial }

// `row` has a coefficient for each point, and then the right side. The pivot is the first point
// whose coefficient isn't zero, and later equations have a zero there.
data Equation { row: List<Integer>, pivot: Int }

// Returns a weight for each of the points, which have to be distinct. The exponents of `partials`
// are the orders of derivatives.
pub fn weights(points: [List<Int>], partials: Polynomial) -> List<Fraction> {
  lines =
    List.filled_by(partials.variables, axis => Set.of(points.map(point => point[axis])).keys())
  if is_whole_box(points.size, lines) {
    by_axes(points, lines, partials)
  } else {
    by_elimination(points, partials)
  }
}

// Each line has the steps that the points take along one axis, which needn't be evenly spaced.
fn is_whole_box(points: Int, lines: [List<Int>]) -> Bool {
  var count = 1
  for line in lines { count = count.checked_mul(line.size) else return false }
  count == points
}

// On each axis in turn, this replaces an order of derivative by the weighted steps that give it.
fn by_axes(points: [List<Int>], lines: [List<Int>], partials: Polynomial) -> List<Fraction> {
  // A polynomial through n samples has no derivative of order n or more.
  var monomials = partials.monomials()
  for axis, line in lines {
    monomials.retain(monomial => monomial.exponents[axis] < line.size)
  }

  for axis, line in lines {
    var spread = List<Monomial>()
    for order, same_order in monomials.group_by(monomial => monomial.exponents[axis]) {
      for at, weight in on_line(line, order) {
        for monomial in same_order {
          var exponents = copy monomial.exponents
          exponents[axis] = line[at]
          spread.push(Monomial { exponents, coefficient: monomial.coefficient.mul(weight) })
        }
      }
    }

    monomials = Polynomial.of(lines.size, spread).monomials()
  }

  by_point = Map.of(monomials, monomial => (monomial.exponents, monomial.coefficient))
  points.map(point => by_point.get(point) else "0")
}

// Each step's weight is the derivative at 0 of the polynomial that's 1 there and 0 at the others.
fn on_line(steps: [Int], order: Int) -> List<Fraction> {
  // These are the coefficients of the product of each (x - step), from the highest power down.
  var product: List<Integer> = [integers.one]
  for step in steps {
    product.push(integers.zero)
    for at in reverse 1..product.size {
      product[at] = product[at].sub(product[at - 1].mul_int(step))
    }
  }

  factorial = factorials([order])
  steps.map(step => {
    // Dividing the product by (x - step) leaves this coefficient on x^order.
    var coefficient = integers.zero
    for higher in product[..steps.size - order] {
      coefficient = coefficient.mul_int(step).add(higher)
    }

    var at_step = integers.one
    for other in steps {
      if other != step { at_step = at_step.mul(Integer.from_int(step).sub_int(other)) }
    }

    Fraction.from_integers(coefficient.mul(factorial), at_step)
  })
}

fn by_elimination(points: [List<Int>], partials: Polynomial) -> List<Fraction> {
  var equations = List<Equation>()
  var monomials: List<List<Int>> = [List.filled(partials.variables, 0)]
  while equations.size < points.size {
    if monomials.is_empty() {
      panic("distinct points always have enough independent monomials")
    }

    var kept = List<List<Int>>()
    for exponents in monomials {
      row = reduced(row_for(exponents, points, partials), equations)
      pivot = row[..points.size].find_where(coefficient => not coefficient.is_zero()) else continue
      equations.push(Equation { row: without_common_factor(row), pivot })
      kept.push(exponents)
    }

    monomials = next_degree(kept)
  }

  unit = Fraction.from_integers(integers.one, partials.denominator)
  back_substitute(equations).map(weight => weight.mul(unit))
}

// The right side leaves out the denominator of `partials`, so that the row is whole.
fn row_for(exponents: [Int], points: [List<Int>], partials: Polynomial) -> List<Integer> {
  right_side = (partials.numerators.get(exponents) else integers.zero).mul(factorials(exponents))
  points.map(point => monomial_at(exponents, point)) + [right_side]
}

fn monomial_at(exponents: [Int], point: [Int]) -> Integer {
  var product = integers.one
  for axis, exponent in exponents {
    if exponent > 0 {
      product = product.mul(Integer.from_int(point[axis]).pow(exponent))
    }
  }

  product
}

// A multiple of a skipped monomial would be skipped too, so only the kept ones are raised. That
// relies on an order that multiplying preserves, as this one does.
fn next_degree(kept: [List<Int>]) -> List<List<Int>> {
  var raised = Set<List<Int>>()
  for exponents in kept {
    for axis in 0..exponents.size {
      var next = copy exponents
      next[axis] += 1
      raised.add(next)
    }
  }

  raised.keys().sorted().reversed()
}

// Clears the row's coefficient at the pivot of each equation.
fn reduced(take start: List<Integer>, equations: [Equation]) -> List<Integer> {
  var row = start
  for equation in equations {
    if row[equation.pivot].is_zero() { continue }

    ratio = Fraction.from_integers(row[equation.pivot], equation.row[equation.pivot])
    if ratio.denominator != integers.one { row = row.map(entry => entry.mul(ratio.denominator)) }
    for at, entry in equation.row {
      if not entry.is_zero() { row[at] = row[at].sub(entry.mul(ratio.numerator)) }
    }
  }

  row
}

// Without this, the numbers would double in length with each equation.
fn without_common_factor(row: [Integer]) -> List<Integer> {
  var common = integers.zero
  for entry in row { common = gcd(common, entry) }
  row.map(entry => divide_exactly(entry, common))
}

fn back_substitute(equations: [Equation]) -> List<Fraction> {
  var solution = List.filled(equations.size, Fraction(0))
  for Equation { row, pivot } in reverse equations {
    var weight = Fraction.from_integers(row[solution.size], row[pivot])
    for at in pivot + 1..solution.size {
      if row[at].is_zero() { continue }
      weight = weight.sub(solution[at].mul(Fraction.from_integers(row[at], row[pivot])))
    }

    solution[pivot] = weight
  }

  solution
}
