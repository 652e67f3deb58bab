// The way through a course, as one line of segments that are numbered from the start.
import ./course { BadCourse, Course, StretchId }
import ./track { Shape, Track }

// One stretch of the route, and the number of its first segment.
pub data Leg { stretch: StretchId, start: Int }

// One segment of the route. Before the start and past the finish, the road is straight and level.
pub data Segment { shape: Shape = Shape {}, stretch: StretchId = 0, is_past_finish: Bool = false }

// `legs` has room for every stretch, so that driving never allocates. The first `leg_count` are
// set.
pub type Route { tracks: List<Track>, legs: List<Leg>, leg_count: Size }
  where 1 <= leg_count <= legs.size

pub fn Route.new(course: Course) -> Route fails BadCourse {
  tracks = track.lay_out(course)
  legs = List.filled(tracks.size, Leg { stretch: 0, start: 0 })
  var route = Route { tracks, legs, leg_count: 1 }
  route.follow_links()
  route
}

pub fn Route.known_legs(self) -> [Leg] { @legs[..@leg_count] }

// Fills `view` with the segments from number `first` on.
pub fn Route.survey(self, first: Int, edit view: [Segment]) {
  legs = @known_legs()
  var at = max(legs.partition_point(leg => leg.start <= first) - 1, 0)
  for offset in 0..view.size {
    number = first + offset
    while at + 1 < legs.size and legs[at + 1].start <= number { at += 1 }
    view[offset] = @segment(legs[at], number - legs[at].start)
  }
}

fn Route.segment(self, leg: Leg, index: Int) -> Segment {
  laid = @tracks[leg.stretch]
  Segment {
    shape: laid.shapes.get(index) else Shape {},
    stretch: leg.stretch,
    is_past_finish: index >= laid.length(),
  }
}

fn Route.last_leg(self) -> Leg { @legs[@leg_count - 1] }

fn Route.follow_links(edit self) {
  while @tracks[@last_leg().stretch].ending is :goes_to(next) { @add_leg(next) }
}

fn Route.add_leg(edit self, stretch: StretchId) {
  last = @last_leg()
  @legs[@leg_count] = Leg { stretch, start: last.start + @tracks[last.stretch].length() }
  @leg_count += 1
}
