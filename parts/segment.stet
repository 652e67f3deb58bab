// One segment of the route, and where things are across it.
import ./camera { Car }
import ./course { Side, Sign, StretchId, segment_length }
import ./junction { Roads }
import ./track { Shape }

// Before the start and past the finish, the road is straight and level.
pub data Segment {
  shape: Shape = Shape {},
  near: Roads = Roads { left: 0, right: 0 },
  far: Roads = Roads { left: 0, right: 0 },
  taken: Side? = none,  // In a junction, the side that has been taken.
  stretch: StretchId = 0,
  index: Int = 0,  // Its position in that stretch.
  is_past_finish: Bool = false,
}

// Where a sign on this segment is, across the course.
pub fn Segment.position_of(self, sign: Sign) -> Int {
  proved require @is_in_range()
  claim result == @sign_across(sign) and result.abs() <= 1 << 29

  @near.position_of(sign)
}

// Where the middle of the road to follow is, level with a car that's on this segment. Until a fork
// is taken, that's the wanted road, or with none the one that the car is nearer to.
pub fn Segment.middle_at(self, car: Car) -> Int {
  proved require @is_in_range()
  claim result == @followed_middle(car)

  @road_middle(@taken else car.side_at((@near.left + @near.right) / 2), car.travelled())
}

// Where the middle of the road on one side is, this many units into the segment.
pub fn Segment.road_middle(self, side: Side, travelled: Int) -> Int {
  proved require @is_in_range() and 0 <= travelled < segment_length
  claim result == @middle_of(side, travelled) and result.abs() <= 1 << 28

  (near, far) = (@near.on(side), @far.on(side))
  near + (far - near) * travelled / segment_length
}

// The definitions that the claims use.

// What the line table needs, to keep its accumulators from overflowing.
pub spec fn Segment.is_in_range(self) -> Bool {
  is_short_move(@near.left, @far.left) and is_short_move(@near.right, @far.right)
}

pub spec fn is_short_move(from: Int, to: Int) -> Bool {
  from.abs() <= 1 << 28 and to.abs() <= 1 << 28 and (to - from).abs() <= 4000
}

pub spec fn Segment.sign_across(self, sign: Sign) -> Int {
  side = sign.road else return (@near.left + @near.right) / 2 + sign.across
  sign.across + if side is :left { @near.left } else { @near.right }
}

pub spec fn Segment.follows_right(self, car: Car) -> Bool {
  if @taken is not none { return @taken == :right }
  if car.wanted_side is not none { return car.wanted_side == :right }
  car.across > (@near.left + @near.right) / 2
}

pub spec fn Segment.followed_middle(self, car: Car) -> Int {
  @middle_of(
    if @follows_right(car) { :right } else { :left },
    car.distance.floor_mod(segment_length),
  )
}

pub spec fn Segment.middle_of(self, side: Side, travelled: Int) -> Int {
  if side == :right {
    along(@near.right, @far.right, travelled)
  } else {
    along(@near.left, @far.left, travelled)
  }
}

// Where something that goes evenly across a segment is, this many units into that segment.
spec fn along(near: Int, far: Int, travelled: Int) -> Int {
  near + (far - near) * travelled / segment_length
}
