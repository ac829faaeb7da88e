// The values that sensors report, and how far apart two of them are.
import json { Json }

pub type Number = Decimal(6)
pub type Value = Number where -1_000_000_000 <= it <= 1_000_000_000
pub type Distance = Number where 0 <= it <= 2_000_000_000

const full_turn: Number = 360

// A compass value is in degrees, and both 0 and 360 are north.
pub type Scale = linear | compass

pub Scale is Json

// Sensors often print every digit of a float, so this rounds to six places.
pub fn parse(text: Str) -> Value? {
  Value.of(try Number.from_float(try text.to_float(), :half_even))
}

pub fn Scale.allows(self, value: Value) -> Bool {
  match self {
    :linear => true
    :compass => 0 <= value <= full_turn
  }
}

// Adds an offset to a value. A heading that passes north goes on round the compass, but any other
// value is none if the sum is out of range.
pub fn Scale.shift(self, value: Value, offset: Value) -> Value? {
  sum = value.units + offset.units
  has_passed_north = self is :compass and not 0 <= sum <= full_turn.units
  Value.of(Number.units(if has_passed_north { sum.floor_mod(full_turn.units) } else { sum }))
}

pub fn Scale.distance(self, a: Value, b: Value) -> Distance {
  // On a compass, it's the smaller of the turn to starboard and the turn to port.
  claim if self is :compass {
    result.units == min(turn_to_starboard(a, b), turn_to_starboard(b, a))
  }

  claim if self is :linear { result.units == max(a.units - b.units, b.units - a.units) }

  apart = (a.units - b.units).abs()
  match self {
    :linear => Number.units(apart)
    :compass => {
      one_way = apart % full_turn.units
      Number.units(min(one_way, full_turn.units - one_way))
    }
  }
}

spec fn turn_to_starboard(start: Value, end: Value) -> Int {
  (end.units - start.units).floor_mod(360_000_000)
}

// Two sensors that are 2° apart are still 2° apart after the vessel has turned, even if that puts
// north between them.
pub proof fn north_is_not_special(a: Value, b: Value, turned_a: Value, turned_b: Value) {
  require turn_to_starboard(a, turned_a) == turn_to_starboard(b, turned_b)

  claim Scale.compass.distance(turned_a, turned_b) == Scale.compass.distance(a, b)
}

pub proof fn no_detour_is_shorter(scale: Scale, a: Value, via: Value, b: Value) {
  claim scale.distance(a, b).units <= scale.distance(a, via).units + scale.distance(b, via).units
}
