import ./problem
import ./samples { Angle, SampleTerms, signal_of }

fn drives(input: Str) -> List<Drive> {
  problem.parse("y' = {input}", ["y(0) = 0"]).input.pieces().flat_map(piece => drives_of(piece))
}

// Returns the coefficients of the transform's numerator and denominator.
fn transformed(input: Str) -> (List<Int>, List<Int>) {
  found = of_signal(drives(input)[0].g)
  (wholes(found.numerator), wholes(roots.product(found.denominator.factors)))
}

fn wholes(value: InS) -> List<Int> {
  value.coefficients.map(each => each.to_rational()?.to_int() else panic("not whole"))
}

test "transforms match the standard table" {
  expect transformed("5") == ([5], [0, 1])
  expect transformed("t^3") == ([6], [0, 0, 0, 0, 1])
  expect transformed("t e^(2t)") == ([1], [4, -4, 1])
  expect transformed("sin(3t)") == ([3], [9, 0, 1])
  expect transformed("e^(-t) cos(2t)") == ([1, 1], [5, 2, 1])
  expect transformed("t sin(2t)") == ([0, 4], [16, 0, 8, 0, 1])
  expect transformed("t cos(2t)") == ([-4, 0, 1], [16, 0, 8, 0, 1])
  expect transformed("cosh(2t)") == ([0, 1], [-4, 0, 1])
}

test "a switched input is rewritten in the time since its switch" {
  expect transformed("t u(t - 2)") == ([1, 2], [0, 0, 1])
  expect transformed("sin(t) u(t - pi)") == ([-1], [1, 0, 1])
  expect drives("sin(t) u(t - 1)").size == 2
  expect drives("sin(t - 1) u(t - 1)").map(drive => drive.weight) == [Shape {}]
}

test "the drives add up to the piece" (terms: SampleTerms, start: Angle) {
  piece = Piece { start: start.exact(), signal: signal_of(terms) }
  weighted = drives_of(piece).map(drive => signal.term(Number.whole(1), drive.weight).mul(drive.g))
  expect signal.sum(weighted).advanced(piece.start.neg()) == piece.signal
}
