// Measured colors, in the CIELAB coordinates that a spectrophotometer reports.
import json { Json }

pub type Hundredths = Decimal(2)
pub type Lightness = Hundredths where 0 <= it <= 100
pub type Opponent = Hundredths where -200 <= it <= 200

// L* runs from black to white, a* from green to red, and b* from blue to yellow.
pub data Reading { l: Lightness, a: Opponent, b: Opponent }
pub Reading is Json

// No two readings are this far apart.
pub type Offset = Hundredths where -600 <= it <= 600
pub type Amount = Hundredths where 0 <= it <= 600

// How a sample differs from its standard.
pub data Difference { lightness: Offset, intensity: Offset, hue: Offset }
pub Difference is Json

// `hue_plus` goes around the hue circle from red through yellow, green and blue.
pub type Direction = lighter | darker | stronger | duller | hue_plus | hue_minus

// How far the sample is off in one direction, which is 0 if it's off the opposite way.
pub fn Difference.amount(self, direction: Direction) -> Amount {
  offset: Hundredths = match direction {
    :lighter => @lightness
    :darker => -@lightness
    :stronger => @intensity
    :duller => -@intensity
    :hue_plus => @hue
    :hue_minus => -@hue
  }

  if offset > 0 { offset } else { 0 }
}

// The inverse of `amount`.
pub fn Difference.from_amounts(amount_for: fn(Direction) -> Amount) -> Difference {
  Difference {
    lightness: amount_for(:lighter) - amount_for(:darker),
    intensity: amount_for(:stronger) - amount_for(:duller),
    hue: amount_for(:hue_plus) - amount_for(:hue_minus),
  }
}

// Whether a trial with this difference tests a direction, which has to make up at least half of
// its distance from the standard. A smaller error may be masked by the others.
pub fn Difference.tests(self, direction: Direction) -> Bool {
  claim if result { @amount(direction) > 0 }

  // A trial always tests its largest error, and never one that's under half of another.
  claim if @amount(direction) > 0
      and every other: Direction { @amount(other) <= @amount(direction) } {
    result
  }

  claim if result {
    every other: Direction { @amount(other).units <= 2 * @amount(direction).units }
  }

  part = @amount(direction).units
  (l, c, h) = (@lightness.units, @intensity.units, @hue.units)
  part > 0 and 4 * part * part >= l * l + c * c + h * h
}

pub fn Difference.tests_only(self, direction: Direction) -> Bool {
  claim result == every other: Direction { @tests(other) == (other == direction) }

  Direction.all.all(other => @tests(other) == (other == direction))
}

const least_chroma = 5  // Below this C*, a standard counts as a white, a gray or a black.

fn Reading.chroma_squared(self) -> Int { @a.units * @a.units + @b.units * @b.units }

fn Reading.is_neutral(self) -> Bool { @chroma_squared() < (100 * least_chroma).pow(2) }

// Returns CIE's ΔL*, ΔC* and ΔH*, rounded to hundredths.
//
// A neutral has no hue to speak of, and ΔC* would call a bluish gray and a reddish one the same
// error, so that testing one would pass the other. It gets Δb* and -Δa* instead, as a yellow would.
pub fn difference(standard: Reading, sample: Reading) -> Difference {
  claim never panics
  claim result.lightness == sample.l - standard.l

  lightness = sample.l - standard.l
  (delta_a, delta_b) = (sample.a - standard.a, sample.b - standard.b)
  if standard.is_neutral() {
    return Difference { lightness, intensity: delta_b, hue: -delta_a }
  }

  intensity = F64(sample.chroma_squared()).sqrt() - F64(standard.chroma_squared()).sqrt()
  across = F64(delta_a.units * delta_a.units + delta_b.units * delta_b.units)

  // Rounding can leave the square just under 0 when the hues are the same.
  hue = max(across - intensity * intensity, 0.0).sqrt()
  prove 0.0 <= hue <= 59_000.0
  is_plus = standard.a.units * sample.b.units >= standard.b.units * sample.a.units
  Difference {
    lightness,
    intensity: rounded(intensity),
    hue: rounded(if is_plus { hue } else { -hue }),
  }
}

fn rounded(hundredths: F64) -> Offset {
  proved require -59_000.0 <= hundredths <= 59_000.0
  claim never panics

  Hundredths.units(hundredths.round().to_int(-60_000, 60_000) else panic("readings are in range"))
}

// The inverse of `difference`: the reading that's off by this amount in this direction alone, to
// the nearest hundredth. Returns none if that's out of range, or if a standard that has a hue would
// be duller, or off in hue, by more than its C*.
pub fn Reading.off_by(self, amount: Amount, direction: Direction) -> Reading? {
  off = Difference.from_amounts(each => if each == direction { amount } else { 0 })
  l = try Lightness.of(@l + off.lightness)
  if @is_neutral() {
    return Reading { l, a: try Opponent.of(@a - off.hue), b: try Opponent.of(@b + off.intensity) }
  }

  if direction is :duller | :hue_plus | :hue_minus and amount.units.pow(2) > @chroma_squared() {
    return none
  }

  // ΔH* is a chord of the standard's hue circle. These multiply (a*, b*), and the same turned 90°.
  chroma = F64(@chroma_squared()).sqrt()
  chord = F64(off.hue.units) / chroma
  along = 1.0 + F64(off.intensity.units) / chroma - chord * chord / 2.0
  across = chord * (1.0 - chord * chord / 4.0).sqrt()

  (a, b) = (F64(@a.units), F64(@b.units))
  Reading {
    l,
    a: try nearest_opponent(along * a - across * b),
    b: try nearest_opponent(along * b + across * a),
  }
}

fn nearest_opponent(hundredths: F64) -> Opponent? {
  Opponent.of(Hundredths.units(hundredths.round().to_int() else panic("a coordinate is finite")))
}

// A tinter's word for an error in this direction.
pub fn Reading.looks(self, direction: Direction) -> Str {
  match direction {
    :lighter | :darker => direction.name
    :stronger => if @is_neutral() { "yellower" } else { "stronger" }
    :duller => if @is_neutral() { "bluer" } else { "duller" }
    :hue_plus => if @is_neutral() { "greener" } else { words_around(@hue_angle()).0 }
    :hue_minus => if @is_neutral() { "redder" } else { words_around(@hue_angle()).1 }
  }
}

type Degrees = Int where 0 <= it < 360

// From +a* toward +b*, rounded down.
fn Reading.hue_angle(self) -> Degrees {
  angle = F64(@b.units).atan2(F64(@a.units)).to_degrees()
  (angle.floor().to_int() else panic("an angle is finite")).floor_mod(360)
}

// The words for `hue_plus` and `hue_minus`.
table words_around(hue: Degrees) -> (Str, Str) {
  0..45    => ("yellower", "bluer")
  45..70   => ("yellower", "redder")
  70..110  => ("greener", "redder")
  110..135 => ("greener", "yellower")
  135..200 => ("bluer", "yellower")
  200..240 => ("bluer", "greener")
  240..300 => ("redder", "greener")
  300..360 => ("redder", "bluer")
}

// An error is never lost between the directions, and never counts as its own opposite.
pub proof fn directions_split_each_axis(off: Difference) {
  claim off.amount(:lighter) - off.amount(:darker) == off.lightness
  claim off.amount(:stronger) - off.amount(:duller) == off.intensity
  claim off.amount(:hue_plus) - off.amount(:hue_minus) == off.hue
  claim off.amount(:lighter) == 0 or off.amount(:darker) == 0
  claim off.amount(:stronger) == 0 or off.amount(:duller) == 0
  claim off.amount(:hue_plus) == 0 or off.amount(:hue_minus) == 0
}
