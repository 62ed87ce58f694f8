// Exact times within one leg of a track, as fractions of the way along it.
import big { Integer }
import ./spans { Span }

// Any fraction at all, for claims about every instant of a leg.
pub spec data Ratio { numerator: Int, denominator: Int }

pub spec fn Ratio.zero() -> Ratio { Ratio { numerator: 0, denominator: 1 } }

pub spec fn Ratio.one() -> Ratio { Ratio { numerator: 1, denominator: 1 } }

pub spec fn Ratio.is_from_0_to_1(self) -> Bool {
  0 <= @numerator <= @denominator and @denominator > 0
}

pub spec fn Ratio.is_at_most(self, other: Ratio) -> Bool {
  @numerator * other.denominator <= other.numerator * @denominator
}

// The value that's this far from `start` to `end`, times the denominator so that it stays whole.
pub spec fn Ratio.between(self, start: Int, end: Int) -> Int {
  start * @denominator + (end - start) * @numerator
}

// Whether the time that's this far through `minutes` is within `span`.
pub spec fn Ratio.falls_in(self, minutes: Span, span: Span) -> Bool {
  span.first * @denominator <= @between(minutes.first, minutes.last) <= span.last * @denominator
}

// Whether that time is later than the minute `after`, and earlier than the minute `before`.
pub spec fn Ratio.falls_between(self, minutes: Span, after: Int, before: Int) -> Bool {
  after * @denominator < @between(minutes.first, minutes.last) < before * @denominator
}

// A number from 0 to 1. Its terms are products of coordinates, which no fixed width would hold.
pub type Fraction { pub readonly numerator: Integer, pub readonly denominator: Integer }
  claim @ratio().is_from_0_to_1()

pub spec fn Fraction.ratio(self) -> Ratio {
  Ratio { numerator: @numerator.value(), denominator: @denominator.value() }
}

pub fn Fraction.new(numerator: i128, denominator: i128) -> Fraction {
  require 0 <= numerator <= denominator, denominator > 0
  claim result.ratio() == Ratio { numerator, denominator }

  Fraction { numerator: Integer.from_i128(numerator), denominator: Integer.from_i128(denominator) }
}

fn Fraction.is_at_most(self, other: Fraction) -> Bool {
  claim result == @ratio().is_at_most(other.ratio())

  @numerator.mul(other.denominator).compare(other.numerator.mul(@denominator)) <= 0
}

// The value that's this far from `start` to `end`, times the denominator so that it stays whole.
pub fn Fraction.between(self, start: i128, end: i128) -> Integer {
  claim result.value() == @ratio().between(start, end)

  distance = Integer.from_i128(end).sub(Integer.from_i128(start))
  @denominator.mul(Integer.from_i128(start)).add(@numerator.mul(distance))
}

// The value that's this far from `start` to `end`, rounded down.
pub fn Fraction.floor_between(self, start: i128, end: i128) -> i128 {
  claim result * @denominator.value() <= @ratio().between(start, end)
  claim @ratio().between(start, end) < (result + 1) * @denominator.value()
  claim min(start, end) <= result <= max(start, end)

  division = @between(start, end).div_rem_floor(@denominator) else panic("a denominator isn't 0")
  division.quotient.to_i128() else panic("it's between two numbers that fit")
}

// The value that's this far from `start` to `end`, rounded up.
fn Fraction.ceiling_between(self, start: Int, end: Int) -> i128 {
  claim (result - 1) * @denominator.value() < @ratio().between(start, end)
  claim @ratio().between(start, end) <= result * @denominator.value()
  claim min(start, end) <= result <= max(start, end)

  -@floor_between(-i128(start), -i128(end))
}

// The part of a leg from one fraction to another, with both ends. It's never empty.
pub type Window { pub readonly opens: Fraction, pub readonly closes: Fraction }
  claim @opens.ratio().is_at_most(@closes.ratio())

pub spec fn Window.holds(self, instant: Ratio) -> Bool {
  @opens.ratio().is_at_most(instant) and instant.is_at_most(@closes.ratio())
}

pub spec fn is_within(instant: Ratio, window: Window?) -> Bool {
  window is some(found) and found.holds(instant)
}

pub fn Window.whole_leg() -> Window {
  claim every instant: Ratio {
    if instant.is_from_0_to_1() { result.holds(instant) }
  }

  Window { opens: Fraction(0, 1), closes: Fraction(1, 1) }
}

// A quantity changes steadily from `start` to `end` over the leg. Returns the part of the window in
// which it's from `least` to `most`, or none if there's no such part.
pub fn Window.while_between(
  take self,
  start: Integer,
  end: Integer,
  least: Integer,
  most: Integer,
) -> Window? {
  claim every instant: Ratio {
    if instant.is_from_0_to_1() {
      is_within(instant, result)
        == ((old self).holds(instant)
          and least.value() * instant.denominator <= instant.between(start.value(), end.value())
          and instant.between(start.value(), end.value()) <= most.value() * instant.denominator)
    }
  }

  arrived = try @while_not_negative(start.sub(least), end.sub(least))
  arrived.while_not_negative(most.sub(start), most.sub(end))
}

fn Window.while_not_negative(take self, start: Integer, end: Integer) -> Window? {
  claim every instant: Ratio {
    if instant.is_from_0_to_1() {
      is_within(instant, result)
        == ((old self).holds(instant) and instant.between(start.value(), end.value()) >= 0)
    }
  }

  zero = Integer.from_int(0)
  match (start.compare(zero) < 0, end.compare(zero) < 0) {
    (false, false) => self
    (true, true) => none
    (true, false) => @not_before(Fraction { numerator: start.neg(), denominator: end.sub(start) })
    (false, true) => @not_after(Fraction { numerator: start, denominator: start.sub(end) })
  }
}

fn Window.not_before(take self, take limit: Fraction) -> Window? {
  claim every instant: Ratio {
    if instant.is_from_0_to_1() {
      is_within(instant, result)
        == ((old self).holds(instant) and (old limit).ratio().is_at_most(instant))
    }
  }

  if limit.is_at_most(@opens) { return self }
  if not limit.is_at_most(@closes) { return none }
  Window { ..self, opens: limit }
}

fn Window.not_after(take self, take limit: Fraction) -> Window? {
  claim every instant: Ratio {
    if instant.is_from_0_to_1() {
      is_within(instant, result)
        == ((old self).holds(instant) and instant.is_at_most((old limit).ratio()))
    }
  }

  if @closes.is_at_most(limit) { return self }
  if not @opens.is_at_most(limit) { return none }
  Window { ..self, closes: limit }
}

// Returns the window's times in a leg that lasts for `minutes`, rounded outward to whole minutes.
pub fn Window.rounded_out(self, minutes: Span) -> Span {
  claim minutes.holds(result)

  // No instant of the window is cut off.
  claim every instant: Ratio {
    if instant.is_from_0_to_1() and @holds(instant) { instant.falls_in(minutes, result) }
  }

  // Neither end moves by as much as a minute.
  claim @opens.ratio().between(minutes.first, minutes.last)
    < (result.first + 1) * @opens.denominator.value()
  claim @closes.ratio().between(minutes.first, minutes.last)
    > (result.last - 1) * @closes.denominator.value()

  first = Int(@opens.floor_between(minutes.first, minutes.last))
  last = Int(@closes.ceiling_between(minutes.first, minutes.last))
  prove every instant: Ratio {
    if instant.is_from_0_to_1() and @holds(instant) {
      first * instant.denominator <= instant.between(minutes.first, minutes.last)
        and instant.between(minutes.first, minutes.last) <= last * instant.denominator
    }
  } by {
    time_moves_forward(@opens.ratio(), instant, minutes, first)
    time_moves_forward(instant, @closes.ratio(), minutes, last)
  }

  Span { first, last }
}

pub proof fn time_moves_forward(early: Ratio, late: Ratio, minutes: Span, minute: Int) {
  require early.is_from_0_to_1(), late.is_from_0_to_1(), early.is_at_most(late)
  claim if minute * early.denominator <= early.between(minutes.first, minutes.last) {
    minute * late.denominator <= late.between(minutes.first, minutes.last)
  }

  claim if late.between(minutes.first, minutes.last) <= minute * late.denominator {
    early.between(minutes.first, minutes.last) <= minute * early.denominator
  }

  prove early.between(minutes.first, minutes.last) * late.denominator
    <= late.between(minutes.first, minutes.last) * early.denominator
}
