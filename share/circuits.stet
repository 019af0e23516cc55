// The circuits that a practice board can be wired as. Each has twelve places, in three rows of
// four, which are numbered in reading order.

pub const place_count = 12
pub type Place = Int where 1 <= it <= place_count, "Choose a place from 1 to 12."

pub const places: List<Place> = [1, 2, 3, 4, 5, 6, 7, 8, 9, 10, 11, 12]

pub table Circuit | label: Str {
  lighting        | "Lighting circuit"
  ring_final      | "Ring final circuit"
  motor_starter   | "Motor starter"
  test_points     | "Numbered test points"  // For a board that's none of the others.
}

// What's drawn at a place.
pub type Fitting =
  | isolator
  | breaker
  | fuse
  | earth_bar
  | junction
  | lamp
  | switch
  | socket
  | fan
  | heater
  | contactor
  | stop_button
  | start_button
  | motor
  | terminal

pub data Part { name: Text, fitting: Fitting }

pub fn Circuit.part_at(self, place: Place) -> Part {
  (name, fitting) = match self {
    :lighting => lighting_part(place)
    :ring_final => ring_final_part(place)
    :motor_starter => motor_starter_part(place)
    :test_points => ("Test point", Fitting.terminal)
  }

  Part { name, fitting }
}

// Names a place in a sentence or a list, as in "3 · Junction box".
pub fn Circuit.place_name(self, place: Place) -> Text { "{place} · {@part_at(place).name}" }

// Each cable joins two places that are side by side, or one above the other.
pub table Circuit.cables(self) -> List<(Place, Place)> {
  :lighting      => [(1, 2), (2, 3), (3, 4), (1, 5), (3, 7), (4, 8), (6, 7), (7, 11), (8, 12), (9, 10), (10, 11)]
  :ring_final    => [(1, 2), (2, 3), (3, 4), (1, 5), (3, 7), (4, 8), (6, 7), (7, 11), (8, 12), (9, 10), (10, 11), (11, 12)]
  :motor_starter => [(1, 2), (2, 3), (3, 4), (2, 6), (3, 7), (4, 8), (5, 6), (5, 9), (7, 11), (8, 12), (9, 10), (10, 11)]
  :test_points   => []
}

table lighting_part(place: Place) -> (Str, Fitting) {
  1    => ("Main switch", :isolator)
  2    => ("Breaker", :breaker)
  3    => ("Junction box", :junction)
  4    => ("Bathroom lamp", :lamp)
  5    => ("Earth bar", :earth_bar)
  6    => ("Landing lamp", :lamp)
  7    => ("Ceiling rose", :junction)
  8    => ("Pull switch", :switch)
  9    => ("Upstairs switch", :switch)
  10   => ("Middle switch", :switch)
  11   => ("Hall switch", :switch)
  else => ("Extractor fan", :fan)
}

table ring_final_part(place: Place) -> (Str, Fitting) {
  1    => ("Main switch", :isolator)
  2    => ("RCD", :breaker)
  3    => ("Breaker", :breaker)
  4    => ("Socket A", :socket)
  5    => ("Earth bar", :earth_bar)
  6    => ("Spur socket", :socket)
  7    => ("Socket E", :socket)
  8    => ("Socket B", :socket)
  9    => ("Heater", :heater)
  10   => ("Fused spur", :fuse)
  11   => ("Socket D", :socket)
  else => ("Socket C", :socket)
}

table motor_starter_part(place: Place) -> (Str, Fitting) {
  1    => ("Isolator", :isolator)
  2    => ("Main fuses", :fuse)
  3    => ("Contactor", :contactor)
  4    => ("Overload relay", :breaker)
  5    => ("Emergency stop", :stop_button)
  6    => ("Control fuse", :fuse)
  7    => ("Coil", :contactor)
  8    => ("Motor terminals", :junction)
  9    => ("Stop button", :stop_button)
  10   => ("Start button", :start_button)
  11   => ("Hold-on contact", :contactor)
  else => ("Motor", :motor)
}

// The drawing can only run a cable straight across or straight down, to the next place.
test "each cable joins neighbors" {
  for (from, to) in each(Circuit.all).cables() {
    expect to == from + 4 or (to == from + 1 and from % 4 != 0)
  }
}
