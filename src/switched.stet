// Signals that switch on partway. Only times from 0 onward matter.
import ./field { Field }
import ./number { Number }
import ./signal { Signal }

// Stands for u(t - start) * signal, where u is the unit step.
pub data Piece { start: Number, signal: Signal }

// A sum of pieces. They're in order of start, and no two start together. None is zero or starts
// before 0.
pub type Switched { pub readonly pieces: List<Piece> }

// The times from `start` up to, but not including, `end`. The last stretch has no end.
pub data Stretch { start: Number, end: Number? }

pub fn zero() -> Switched { Switched { pieces: [] } }

pub fn always(value: Signal) -> Switched { from(Number.whole(0), value) }

// Returns a signal that's off until `start`.
pub fn from(start: Number, value: Signal) -> Switched {
  var single = zero()
  single.collect(if start.sign() < 0 { Number.whole(0) } else { start }, value)
  single
}

pub fn Switched.is_zero(self) -> Bool { @pieces.is_empty() }

pub fn Switched.add(self, other: Switched) -> Switched {
  var total = copy self
  for piece in other.pieces { total.collect(piece.start, piece.signal) }
  total
}

pub fn Switched.neg(self) -> Switched {
  Switched { pieces: @pieces.map(piece => Piece { ..piece, signal: piece.signal.neg() }) }
}

// The product of two pieces is off until the later one starts.
pub fn Switched.mul(self, other: Switched) -> Switched {
  var product = zero()
  for left in @pieces {
    for right in other.pieces {
      later = if left.start.compare(right.start) < 0 { right.start } else { left.start }
      product.collect(later, left.signal.mul(right.signal))
    }
  }

  product
}

// Returns none if anything switches after 0.
pub fn Switched.to_signal(self) -> Signal? {
  match @pieces {
    [] => signal.zero()
    [only] if only.start.is_zero() => only.signal
    else => none
  }
}

// Returns the stretches between switches, which cover all times from 0 onward.
pub fn Switched.stretches(self) -> List<Stretch> {
  // The first begins at 0, each ends where the next begins, and the last never ends.
  claim result.size >= 1 and identical(result[0].start, Number.whole(0))
  claim result[result.size - 1].end is none
  claim every at in 1..result.size {
    result[at - 1].end is some(end) and identical(end, result[at].start)
  }

  // There's a new stretch at each switch after 0, and nowhere else.
  claim identical(
    result[1..].map(stretch => stretch.start),
    @pieces.map(piece => piece.start).filter(start => not start.is_zero()),
  )

  switches = @pieces.map(piece => piece.start).filter(start => not start.is_zero())
  List.filled_by(switches.size + 1, at => Stretch {
    start: if at == 0 { Number.whole(0) } else { switches[at - 1] },
    end: if at < switches.size { switches[at] } else { none },
  })
}

// Returns the formula that holds from this time until the next switch.
pub fn Switched.formula_from(self, time: Number) -> Signal {
  started = @pieces.partition_point(piece => piece.start.compare(time) <= 0)
  signal.sum(@pieces[..started].map(piece => piece.signal))
}

fn Switched.collect(edit self, start: Number, value: Signal) {
  if value.is_zero() { return }

  at = @pieces.partition_point(piece => piece.start.compare(start) < 0)
  if at == @pieces.size or @pieces[at].start != start {
    return @pieces.insert(at, Piece { start, signal: value })
  }

  @pieces[at].signal = @pieces[at].signal.add(value)
  if @pieces[at].signal.is_zero() { _ = @pieces.remove(at) }
}
