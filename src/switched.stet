// Functions of time whose formula switches, and that may have impulses.
import ./cancelling { comes_to_zero, without_cancelled }
import ./field { Field }
import ./number { Number }
import ./signal { Signal }

// Stands for u(t - start) * signal, where u is the unit step.
pub data Piece { start: Number, signal: Signal }

// Stands for delta(t - time) * factor, where delta is the unit impulse.
pub data Impulse { time: Number, factor: Signal }

// A function is given by its formula at 0, and by the piece that each switch adds to its formula.
// A switch at 0 has already been added to `opening`, so it changes nothing from 0 onward. It says
// what the formula was just before, and so gives the derivative an impulse, as any switch does.
//
// Each list is in order of time, with no two at one time and none before 0. No switch's signal or
// impulse's factor is zero, though an impulse's strength may be.
pub type Switched {
  pub readonly opening: Signal,
  pub readonly switches: List<Piece>,
  pub readonly impulses: List<Impulse>,
}

// The times from `start` up to, but not including, `end`. The last stretch has no end.
pub data Stretch { start: Number, end: Number? }

pub fn zero() -> Switched { always(signal.zero()) }

pub fn always(take value: Signal) -> Switched {
  Switched { opening: value, switches: [], impulses: [] }
}

// Returns a signal that's off until `start`. If that's 0 or earlier, it was already on.
pub fn from(start: Number, value: Signal) -> Switched {
  if start.sign() <= 0 { return always(value) }

  var single = zero()
  collect(edit single.switches, Piece { start, signal: value })
  single
}

// Returns u(t - start). Every switch at 0 comes from here.
pub fn step(start: Number) -> Switched {
  one = signal.constant(Number.whole(1))
  if not start.is_zero() { return from(start, one) }

  Switched { opening: one, switches: [Piece { start, signal: one }], impulses: [] }
}

// An impulse before 0 is dropped.
pub fn impulse(time: Number, factor: Signal) -> Switched {
  var single = zero()
  if time.sign() >= 0 { collect(edit single.impulses, Impulse { time, factor }) }
  single
}

// Returns the factor's value at the impulse's time, as a constant signal.
pub fn Impulse.strength(self) -> Signal { without_cancelled(@factor.at(@time)) }

pub fn Switched.is_zero(self) -> Bool { self == zero() }

pub fn Switched.has_switch_at_zero(self) -> Bool {
  @switches is [first, ..] and first.start.is_zero()
}

fn Switched.later_switches(self) -> [Piece] {
  if @has_switch_at_zero() { @switches[1..] } else { @switches[..] }
}

// Returns the function that's the same from 0 onward, and had the same formula just before.
pub fn Switched.without_switch_at_zero(self) -> Switched {
  Switched { ..self, switches: copy @later_switches() }
}

// Returns the same function, without any switch whose terms cancel.
pub fn Switched.without_cancelled_switches(self) -> Switched {
  // Nothing that changes the signal is lost.
  claim identical(result.opening, @opening) and identical(result.impulses, @impulses)
  claim every piece in @switches {
    result.switches.count_of(piece) > 0 or comes_to_zero(piece.signal)
  }

  Switched { ..self, switches: @switches.filter(piece => not comes_to_zero(piece.signal)) }
}

// Returns the pieces that add up to the function from 0 onward, apart from its impulses.
pub fn Switched.pieces(self) -> List<Piece> {
  var pieces = copy @later_switches()
  collect(edit pieces, Piece { start: Number.whole(0), signal: @opening })
  pieces
}

// Returns the highest power of t in any term.
pub fn Switched.highest_power(self) -> Size {
  var highest = @opening.highest_power()
  for piece in @switches { highest = max(highest, piece.signal.highest_power()) }
  for each in @impulses { highest = max(highest, each.factor.highest_power()) }
  highest
}

pub fn Switched.add(self, other: Switched) -> Switched {
  var total = Switched {
    opening: @opening.add(other.opening),
    switches: copy @switches,
    impulses: copy @impulses,
  }

  for piece in other.switches { collect(edit total.switches, piece) }
  for each in other.impulses { collect(edit total.impulses, each) }
  total
}

pub fn Switched.neg(self) -> Switched {
  Switched {
    opening: @opening.neg(),
    switches: @switches.map(piece => Piece { ..piece, signal: piece.signal.neg() }),
    impulses: @impulses.map(each => Impulse { ..each, factor: each.factor.neg() }),
  }
}

pub fn Switched.mul(self, other: Switched) -> Switched {
  require @impulses.is_empty() or other.impulses.is_empty()

  var product = always(@opening.mul(other.opening))
  if @has_switch_at_zero() or other.has_switch_at_zero() {
    change = product.opening.sub(@formula_before_zero().mul(other.formula_before_zero()))
    collect(edit product.switches, Piece { start: Number.whole(0), signal: change })
  }

  for right in other.later_switches() {
    collect(edit product.switches, Piece { start: right.start, signal: @opening.mul(right.signal) })
  }

  for left in @later_switches() {
    collect(edit product.switches, Piece {
      start: left.start,
      signal: left.signal.mul(other.opening),
    })

    for right in other.later_switches() { collect(edit product.switches, left.times(right)) }
  }

  for each in @impulses { collect(edit product.impulses, each.times(other)) }
  for each in other.impulses { collect(edit product.impulses, each.times(self)) }
  product
}

// The product of two pieces is off until the later one starts.
fn Piece.times(self, other: Piece) -> Piece {
  later = if @start.compare(other.start) < 0 { other.start } else { @start }
  Piece { start: later, signal: @signal.mul(other.signal) }
}

// An impulse is multiplied by the formula that's on at its time.
fn Impulse.times(self, other: Switched) -> Impulse {
  Impulse { time: @time, factor: @factor.mul(other.formula_from(@time)) }
}

fn Switched.formula_before_zero(self) -> Signal {
  if @has_switch_at_zero() { @opening.sub(@switches[0].signal) } else { @opening }
}

// Each switch makes the function jump by its piece's value there, which gives an impulse.
pub fn Switched.derivative(self) -> Switched {
  require @impulses.is_empty()

  // Every formula is differentiated, and keeps its start. No other piece is made up.
  claim identical(result.opening, @opening.derivative())
  claim every piece in @switches {
    slope = piece.signal.derivative()
    slope.is_zero() or result.switches.count_of(Piece { start: piece.start, signal: slope }) > 0
  }

  claim every made in result.switches {
    any piece in @switches {
      identical(made.start, piece.start) and identical(made.signal, piece.signal.derivative())
    }
  }

  // No jump is lost, at 0 or later.
  claim every piece in @switches {
    piece.jump().is_zero()
      or result.impulses.count_of(Impulse { time: piece.start, factor: piece.jump() }) > 0
  }

  // Nothing is struck where the signal carries straight on, as it does at 0 if it was already on.
  claim every made in result.impulses {
    not made.factor.is_zero() and any piece in @switches {
      identical(made.time, piece.start) and identical(made.factor, piece.jump())
    }
  }

  slopes = @switches.map(piece => Piece { ..piece, signal: piece.signal.derivative() })
  jumps = @switches.map(piece => Impulse { time: piece.start, factor: piece.jump() })
  Switched {
    opening: @opening.derivative(),
    switches: slopes.filter(piece => not piece.signal.is_zero()),
    impulses: jumps.filter(each => not each.factor.is_zero()),
  }
}

fn Piece.jump(self) -> Signal { without_cancelled(@signal.at(@start)) }

// Returns none if there's an impulse, or anything switches.
pub fn Switched.to_signal(self) -> Signal? {
  if @switches.is_empty() and @impulses.is_empty() { @opening } else { none }
}

// Returns the stretches between switches and impulses, which cover all times from 0 onward.
pub fn Switched.stretches(self) -> List<Stretch> {
  // The first begins at 0, each ends where the next begins, and the last never ends.
  claim result.size >= 1 and identical(result[0].start, Number.whole(0))
  claim result[result.size - 1].end is none
  claim every at in 1..result.size {
    result[at - 1].end is some(end) and identical(end, result[at].start)
  }

  // After 0, there's a new stretch at each switch, and at each impulse that has some strength and
  // isn't at a switch. There's none anywhere else.
  spec steps = @switches.map(piece => piece.start).filter(start => not start.is_zero())
  claim is_permutation(
    result[1..].map(stretch => stretch.start),
    steps + @impulse_times().filter(time => not time.is_zero() and not steps.has(time)),
  )

  // The switches keep their order, with or without impulses between them.
  claim identical(
    result[1..].map(stretch => stretch.start).filter(start => steps.has(start)),
    steps,
  )

  switches = @switches.map(piece => piece.start).filter(start => not start.is_zero())
  impulse_times = @impulse_times().filter(time => not time.is_zero() and not switches.has(time))
  starts = merged(switches, impulse_times)
  found = List.filled_by(starts.size + 1, at => Stretch {
    start: if at == 0 { Number.whole(0) } else { starts[at - 1] },
    end: if at < starts.size { starts[at] } else { none },
  })

  prove identical(found[1..].map(stretch => stretch.start), starts)
  found
}

// Puts the time of each impulse in its place among the switches, which are already in order.
fn merged(switches: [Number], impulse_times: [Number]) -> List<Number> {
  proved require every time in impulse_times { not switches.has(time) }
  claim is_permutation(result, switches + impulse_times)
  claim identical(result.filter(start => switches.has(start)), switches)

  var starts = copy switches
  proof filter_all(switches, start => switches.has(start))
  for done, time in impulse_times {
    invariant is_permutation(starts, switches + impulse_times[..done])
    invariant identical(starts.filter(start => switches.has(start)), switches)

    at = starts.partition_point(start => start.compare(time) < 0)
    starts.insert(at, time)
  }

  starts
}

// Returns the time of each impulse whose strength isn't zero.
pub fn Switched.impulse_times(self) -> List<Number> {
  @impulses.filter(each => not each.strength().is_zero()).map(each => each.time)
}

// Returns the formula that holds from this time, which is 0 or later, until the next switch. It
// leaves out impulses.
pub fn Switched.formula_from(self, time: Number) -> Signal {
  later = @later_switches()
  started = later.partition_point(piece => piece.start.compare(time) <= 0)
  signal.sum([copy @opening].list() + later[..started].map(piece => piece.signal))
}

// What a piece and an impulse have in common: a time, and the signal that they multiply.
trait Timed {
  when(self) -> read Number
  amount(self) -> read Signal
  increase(edit self, extra: Signal)
}

Piece is Timed {
  fn when(self) -> read Number { @start }
  fn amount(self) -> read Signal { @signal }
  fn increase(edit self, extra: Signal) { @signal = @signal.add(extra) }
}

Impulse is Timed {
  fn when(self) -> read Number { @time }
  fn amount(self) -> read Signal { @factor }
  fn increase(edit self, extra: Signal) { @factor = @factor.add(extra) }
}

// Adds to a list that's in order of time, and merges with what's already at that time.
fn collect<T: Timed + Owned>(edit list: List<T>, take added: T) {
  if added.amount().is_zero() { return }

  at = list.partition_point(each => each.when().compare(added.when()) < 0)
  if at == list.size or list[at].when() != added.when() { return list.insert(at, added) }

  list[at].increase(added.amount())
  if list[at].amount().is_zero() { _ = list.remove(at) }
}
