import ../tests/samples { bend }
import ./course { Section, Stretch }

fn Route.view(self, first: Int, count: Size) -> List<Segment> {
  var view = List.filled(count, Segment {})
  @survey(first, edit view)
  view
}

test "a route follows its links, and is straight before its start and past its finish" {
  stretches = [bend(2, 10, :goes_to(2)), bend(9, 99), bend(0, 99, :goes_to(3)), bend(1, 30)]
  var route = Route(Course { stretches: copy stretches[..] }, 0)
  route.extend(Car { distance: 0 })
  expect route.known_legs().map(leg => (leg.stretch, leg.start)) == [(0, 0), (2, 2), (3, 2)]

  view = route.view(-1, 5)
  expect view.map(segment => segment.shape.curve) == [0, 10, 10, 30, 0]
  expect view.map(segment => segment.stretch) == [0, 0, 0, 3, 3]
  expect view.map(segment => segment.is_past_finish) == [false, false, false, false, true]
  for skipped in 0..5 {
    expect route.view(skipped - 1, 5 - skipped) == view[skipped..]
  }
}

test "a hill carries across a link only if the next stretch doesn't ease in" {
  (ease, slopes) = each((u16(0), [64, 64, 64, 64]), (16, [64, 64, 4, 8]))
  climb = Section { segments: 20, slope: 64, ease }
  stretches = [Stretch { sections: [climb], ending: :goes_to(1) }, Stretch { sections: [climb] }]
  var route = Route(Course { stretches: copy stretches[..] }, 0)
  route.extend(Car { distance: 0 })
  expect route.view(18, 4).map(segment => segment.shape.slope) == slopes
}
