// Signals that switch on partway, and impulses. Only times from 0 onward matter, and what switches
// at 0.
import ./cancelling { comes_to_zero, without_cancelled }
import ./field { Field }
import ./number { Number }
import ./signal { Signal }

// Stands for u(t - start) * signal, where u is the unit step.
pub data Piece { start: Number, signal: Signal }

// Stands for delta(t - time) * factor, where delta is the unit impulse.
pub data Impulse { time: Number, factor: Signal }

// A sum of pieces and impulses. Each list is in order of time, with no two at one time and none
// before 0. No signal or factor is zero, though an impulse's strength may be.
pub type Switched {
  pub readonly pieces: List<Piece>,
  pub readonly impulses: List<Impulse>,
  pub readonly onset: Signal = signal.zero(),  // the formula from 0, less the one just before
}

// The times from `start` up to, but not including, `end`. The last stretch has no end.
pub data Stretch { start: Number, end: Number? }

pub fn zero() -> Switched { Switched { pieces: [], impulses: [] } }

pub fn always(value: Signal) -> Switched {
  var single = zero()
  collect(edit single.pieces, Piece { start: Number.whole(0), signal: value })
  single
}

// Returns a signal that's off until `start`.
pub fn from(start: Number, value: Signal) -> Switched {
  if start.sign() < 0 { return always(value) }

  var single = zero()
  collect(edit single.pieces, Piece { start, signal: value })
  if start.is_zero() { single.onset = value }
  single
}

// An impulse before 0 is dropped.
pub fn impulse(time: Number, factor: Signal) -> Switched {
  var single = zero()
  if time.sign() >= 0 { collect(edit single.impulses, Impulse { time, factor }) }
  single
}

// Returns the factor's value at the impulse's time, as a constant signal.
pub fn Impulse.strength(self) -> Signal { without_cancelled(@factor.at(@time)) }

pub fn Switched.is_zero(self) -> Bool { self == zero() }

// Takes any switch at 0 to have already happened. That changes nothing from 0 onward.
pub fn Switched.forget_onset(edit self) { @onset = signal.zero() }

// Returns the same function, without any switch after 0 whose terms cancel.
pub fn Switched.without_cancelled_switches(self) -> Switched {
  // Nothing that changes the signal is lost.
  claim identical(result.impulses, @impulses)
  claim every piece in @pieces {
    result.pieces.count_of(piece) > 0 or comes_to_zero(piece.signal)
  }

  pieces = @pieces.filter(piece => { piece.start.is_zero() or not comes_to_zero(piece.signal) })

  Switched { ..self, pieces }
}

pub fn Switched.add(self, other: Switched) -> Switched {
  var total = copy self
  for piece in other.pieces { collect(edit total.pieces, piece) }
  for each in other.impulses { collect(edit total.impulses, each) }
  total.onset = @onset.add(other.onset)
  total
}

pub fn Switched.neg(self) -> Switched {
  Switched {
    pieces: @pieces.map(piece => Piece { ..piece, signal: piece.signal.neg() }),
    impulses: @impulses.map(each => Impulse { ..each, factor: each.factor.neg() }),
    onset: @onset.neg(),
  }
}

// The product of two pieces is off until the later one starts.
pub fn Switched.mul(self, other: Switched) -> Switched {
  require @impulses.is_empty() or other.impulses.is_empty()

  var product = zero()
  for left in @pieces {
    for right in other.pieces {
      later = if left.start.compare(right.start) < 0 { right.start } else { left.start }
      collect(edit product.pieces, Piece { start: later, signal: left.signal.mul(right.signal) })
    }
  }

  for each in @impulses { collect(edit product.impulses, each.times(other)) }

  for each in other.impulses { collect(edit product.impulses, each.times(self)) }

  if not @onset.is_zero() or not other.onset.is_zero() {
    before = @formula_before_zero().mul(other.formula_before_zero())
    product.onset = product.formula_from(Number.whole(0)).sub(before)
  }

  product
}

// An impulse is multiplied by the formula that's on at its time.
fn Impulse.times(self, other: Switched) -> Impulse {
  Impulse { time: @time, factor: @factor.mul(other.formula_from(@time)) }
}

fn Switched.formula_before_zero(self) -> Signal { @formula_from(Number.whole(0)).sub(@onset) }

// What switches on, at 0 or later, makes the sum jump by its value there, which gives an impulse.
pub fn Switched.derivative(self) -> Switched {
  require @impulses.is_empty()

  // Every piece is differentiated, and keeps its start. No other piece is made up.
  claim every piece in @pieces {
    slope = piece.signal.derivative()
    slope.is_zero() or result.pieces.count_of(Piece { start: piece.start, signal: slope }) > 0
  }

  claim every made in result.pieces {
    any piece in @pieces {
      identical(made.start, piece.start) and identical(made.signal, piece.signal.derivative())
    }
  }

  // What switches on at 0 is differentiated too, so a kink there is a jump in the derivative.
  claim identical(result.onset, @onset.derivative())

  // No jump is lost, at 0 or later.
  claim @jump_at_zero().is_zero()
    or result.impulses.count_of(Impulse { time: Number.whole(0), factor: @jump_at_zero() }) > 0

  claim every piece in @pieces {
    piece.start.is_zero()
      or piece.jump().is_zero()
      or result.impulses.count_of(Impulse { time: piece.start, factor: piece.jump() }) > 0
  }

  // Nothing is struck where the signal carries straight on, as it does at 0 if it was already on.
  claim every made in result.impulses {
    not made.factor.is_zero()
      and (identical(made, Impulse { time: Number.whole(0), factor: @jump_at_zero() })
        or (not made.time.is_zero() and any piece in @pieces {
          identical(made.time, piece.start) and identical(made.factor, piece.jump())
        }))
  }

  slopes = @pieces.map(piece => Piece { ..piece, signal: piece.signal.derivative() })
  var impulses = @pieces
    .filter(piece => not piece.start.is_zero())
    .map(piece => Impulse { time: piece.start, factor: piece.jump() })
    .filter(each => not each.factor.is_zero())

  first = Impulse { time: Number.whole(0), factor: @jump_at_zero() }
  if not first.factor.is_zero() { impulses.insert(0, first) }

  Switched {
    pieces: slopes.filter(piece => not piece.signal.is_zero()),
    impulses,
    onset: @onset.derivative(),
  }
}

fn Switched.jump_at_zero(self) -> Signal { without_cancelled(@onset.at(Number.whole(0))) }

fn Piece.jump(self) -> Signal { without_cancelled(@signal.at(@start)) }

// Returns none if there's an impulse, or anything switches.
pub fn Switched.to_signal(self) -> Signal? {
  if not @impulses.is_empty() or not @onset.is_zero() { return none }

  match @pieces {
    [] => signal.zero()
    [only] if only.start.is_zero() => only.signal
    else => none
  }
}

// Returns the stretches between switches and impulses, which cover all times from 0 onward.
pub fn Switched.stretches(self) -> List<Stretch> {
  // The first begins at 0, each ends where the next begins, and the last never ends.
  claim result.size >= 1 and identical(result[0].start, Number.whole(0))
  claim result[result.size - 1].end is none
  claim every at in 1..result.size {
    result[at - 1].end is some(end) and identical(end, result[at].start)
  }

  // After 0, there's a new stretch at each switch, and at each impulse that has some strength and
  // isn't at a switch. There's none anywhere else.
  spec steps = @pieces.map(piece => piece.start).filter(start => not start.is_zero())
  claim is_permutation(
    result[1..].map(stretch => stretch.start),
    steps + @impulse_times().filter(time => not time.is_zero() and not steps.has(time)),
  )

  // The switches keep their order, with or without impulses between them.
  claim identical(
    result[1..].map(stretch => stretch.start).filter(start => steps.has(start)),
    steps,
  )

  switches = @pieces.map(piece => piece.start).filter(start => not start.is_zero())
  impulse_times = @impulse_times().filter(time => not time.is_zero() and not switches.has(time))
  starts = merged(switches, impulse_times)
  found = List.filled_by(starts.size + 1, at => Stretch {
    start: if at == 0 { Number.whole(0) } else { starts[at - 1] },
    end: if at < starts.size { starts[at] } else { none },
  })

  prove identical(found[1..].map(stretch => stretch.start), starts)
  found
}

// Puts the time of each impulse in its place among the switches, which are already in order.
fn merged(switches: [Number], impulse_times: [Number]) -> List<Number> {
  proved require every time in impulse_times { not switches.has(time) }
  claim is_permutation(result, switches + impulse_times)
  claim identical(result.filter(start => switches.has(start)), switches)

  var starts = copy switches
  proof filter_all(switches, start => switches.has(start))
  for done, time in impulse_times {
    invariant is_permutation(starts, switches + impulse_times[..done])
    invariant identical(starts.filter(start => switches.has(start)), switches)

    at = starts.partition_point(start => start.compare(time) < 0)
    starts.insert(at, time)
  }

  starts
}

// Returns the time of each impulse whose strength isn't zero.
pub fn Switched.impulse_times(self) -> List<Number> {
  @impulses.filter(each => not each.strength().is_zero()).map(each => each.time)
}

// Returns the formula that holds from this time until the next switch. It leaves out impulses.
pub fn Switched.formula_from(self, time: Number) -> Signal {
  started = @pieces.partition_point(piece => piece.start.compare(time) <= 0)
  signal.sum(@pieces[..started].map(piece => piece.signal))
}

// What a piece and an impulse have in common: a time, and the signal that they multiply.
trait Timed {
  when(self) -> read Number
  amount(self) -> read Signal
  increase(edit self, extra: Signal)
}

Piece is Timed {
  fn when(self) -> read Number { @start }
  fn amount(self) -> read Signal { @signal }
  fn increase(edit self, extra: Signal) { @signal = @signal.add(extra) }
}

Impulse is Timed {
  fn when(self) -> read Number { @time }
  fn amount(self) -> read Signal { @factor }
  fn increase(edit self, extra: Signal) { @factor = @factor.add(extra) }
}

// Adds to a list that's in order of time, and merges with what's already at that time.
fn collect<T: Timed + Owned>(edit list: List<T>, take added: T) {
  if added.amount().is_zero() { return }

  at = list.partition_point(each => each.when().compare(added.when()) < 0)
  if at == list.size or list[at].when() != added.when() { return list.insert(at, added) }

  list[at].increase(added.amount())
  if list[at].amount().is_zero() { _ = list.remove(at) }
}
