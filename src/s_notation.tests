import ./samples { in_s }

fn halved(numerator: [Int], denominator: [Int]) -> Text {
  whole = Ratio { numerator: in_s(numerator), denominator: roots.factorize(in_s(denominator)) }
  notation.sum(of_ratio(whole.scale(Number.ratio(1, 2))))
}

expect of_polynomial(in_s([-1, 0, 3, -1])) == "-s^3 + 3s^2 - 1"
expect halved([2], [0, 0, 1]) == "1/s^2"
expect halved([0, -3], [5, 2, 1]) == "-3s/(2((s + 1)^2 + 4))"
expect halved([-2, -1], [0, -1, 1]) == "-(s + 2)/(2s (s - 1))"
expect halved([2], [0, 1, 1, 0, 1]) == "1/(s (s^3 + s + 1))"
expect delay_factors(Shape {}, Number.pi().mul(Number.ratio(1, 2))) == ["e^(-pi s/2)"]

expect of_exponent(Exponent { rate: Number.whole(-1), frequency: Number.whole(2) }, "i")
  == "-1 ± 2i"

expect as_divisor(in_s([0, 0, 1])) == "s^2" and as_divisor(in_s([0, 2])) == "(2s)"
expect of_product(Number.whole(1), roots.factorize(in_s([2, 2, 1]))) == "(s + 1)^2 + 1"
expect of_product(Number.whole(1), roots.factorize(in_s([1, 2, 1]))) == "(s + 1)^2"
