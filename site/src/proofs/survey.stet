part of survey

proof fn fractions_are_in_order(low: Int, high: Int, run: Int) {
  require run != 0 and run.abs() <= 400_000_000
  require min(0, run) <= low < high <= max(0, run)

  spec (a, b) = (F64(low) / F64(run), F64(high) / F64(run))
  claim if run > 0 { a < b } else { b < a }
}

proof fn blend_is_close(from: F64, to: F64, fraction: F64) {
  require from.abs() <= 10_000.0 and to.abs() <= 10_000.0 and fraction.abs() <= 2.0
  claim ((from + (to - from) * fraction) - (from * (1.0 - fraction) + to * fraction)).abs() <= 1e-6
}

proof fn blend_is_drawn(edge: Edge, pull: Pull, across: Int) {
  require pull.run(edge) != 0 and pull.low(edge) <= across <= pull.high(edge)

  spec fraction = F64(across - pull.across(edge.from)) / F64(pull.run(edge))
  claim is_drawn_at(Line.of(edge).at(fraction), edge, pull, across)

  blend_is_close(F64(edge.from.x), F64(edge.to.x), fraction)
  blend_is_close(F64(edge.from.y), F64(edge.to.y), fraction)
}
