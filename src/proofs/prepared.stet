// Rules that compare two prepared stencils.

part of stencil

// Changing the walls gives just what preparing afresh gives.
fn changing_is_preparing_afresh<T: Scalar>(
  subject: Stencil,
  shape: [Int],
  spacing: T,
  edge_order: Accuracy,
  first: [Condition<T>]?,
  second: [Condition<T>],
) -> ProofOnly<Bool> fails Problem {
  claim if succeeds { result }

  var changed = subject.prepare(shape, spacing, edge_order, first)
  changed.set_conditions(second)
  afresh = subject.prepare(shape, spacing, edge_order, second)

  // The passes are made from the kinds of condition, and not from the walls' numbers.
  prove changed.kinds == afresh.kinds
  prove identical(changed.plan.whole, afresh.plan.whole)
  prove identical(changed.plan.passes, afresh.plan.passes)
  proof_only(identical(changed, afresh))
}

// Changing the walls leaves the matrix as it was.
fn changing_keeps_the_matrix<T: Scalar>(
  prepared: Prepared<T>,
  conditions: [Condition<T>],
) -> ProofOnly<Bool> fails Problem {
  claim if succeeds { result }

  var changed = copy prepared
  changed.set_conditions(conditions)
  (before, after) = (prepared.matrix(), changed.matrix())
  proof_only(identical(before, after))
}
