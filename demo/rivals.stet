// The demo's traffic. Each rival keeps its lane, and the board follows the course for it, so a
// distance from the start is all that has to change.
import roadgen { Vehicle }
import ./scenery { car_length, hatchback, van }

// A line of rivals that take turns to go left and right at the fork.
pub fn line_up(count: Size, spacing: Int, speed: Int) -> List<Vehicle> {
  List.filled_by(count, at => Vehicle {
    look: if at % 3 == 0 { van } else { hatchback },
    distance: (at + 1) * spacing,
    side: if at % 2 == 0 { :left } else { :right },
    across: if at % 4 < 2 { -60 } else { 60 },
    length: car_length,
    moved: speed,
  })
}

pub fn drive(edit vehicles: [Vehicle]) {
  for edit vehicle in vehicles { vehicle.distance += vehicle.moved }
}
