import ./roots { Factor }
import ./samples { SampleTerms, in_s, signal_of }
import ./switched { Piece }

test "1/(s^2 (s^2 + 2s + 2)) splits as it does by hand" {
  whole = Ratio { numerator: in_s([1]), denominator: roots.factorize(in_s([0, 0, 2, 2, 1])) }
  half = Number.ratio(1, 2)
  zero = Number.whole(0)
  expect split(whole).map(each => (each.power, each.slope, each.constant))
    == [(1, zero, half.neg()), (2, zero, half), (1, half, zero)]
}

test "the fractions add up to the ratio, and convert back to its signal" (terms: SampleTerms) {
  for drive in transform.drives_of(Piece { start: Number.whole(0), signal: signal_of(terms) }) {
    whole = transform.of_signal(drive.g)
    fractions = split(whole)
    expect signal.sum(fractions.map(fraction => fraction.in_time())) == drive.g

    var total = ratio.of(polynomial.zero())
    for each in fractions {
      factor = Factor { root: each.root, multiplicity: each.power }
      total = total.add(ratio.of(each.numerator(), [factor]))
    }

    expect total == whole
  }
}
