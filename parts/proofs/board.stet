// Why a car that's well inside its road has both wheels on it, why traffic changes no ground, and
// why a wish does what steering would.
part of board

proof fn wheels_are_paved(board: Board, car: Car, road_middle: Int) {
  spec line = board.line_table.lines[car_line]

  require board.is_well_on_road(car, road_middle) and line.scale >= one - line_table.rounding
  require (board.drawn_middle(car) - (screen_width / 2 + road_middle - car.across) * one).abs()
    < one

  claim board.road_unit.ground(line, car.left_wheel()).surface != :rough
  claim board.road_unit.ground(line, car.right_wheel()).surface != :rough

  // The right wheel is no further from the road's middle than this either.
  units = reach(car, road_middle)
  road_unit.is_paved_near_road(board.road_unit, line, car.left_wheel(), units)
}

pub proof fn ground_is_the_same(board: Board, other: Board, before: Board, car: Car) {
  require board.has_ground_for(car, before) and other.has_ground_for(car, before)
  claim identical(board.route, other.route) and identical(board.line_table, other.line_table)

  prove every offset in 0..view_segments { board.view[offset] == other.view[offset] }
}

pub proof fn wish_is_a_choice(
  wished: Board,
  steered: Board,
  before: Board,
  wishing: Car,
  steering: Car,
) {
  require wished.has_ground_for(wishing, before) and steered.has_ground_for(steering, before)
  require route.steers_as_wished(steering, wishing)
  claim wished.legs() == steered.legs()
  claim wished.view[segments_behind] == steered.view[segments_behind]
  claim wished.view[segments_behind].followed_middle(wishing)
    == steered.view[segments_behind].followed_middle(steering)

  route.settles_alike(wished.route, steered.route, before.route, wishing, steering)
}
