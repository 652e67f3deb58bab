// A driving cabinet's video board. It bends a flat road line by line, hides it behind hills and
// scales roadside sprites, all without a frame buffer.
//
// Make a Board from a Course and its Art. For each frame, call `start_frame` with the car's
// position and any other vehicles, and then `next_line` until it returns none.

pub module

must only panic explicitly
must terminate

import ./parts/art
import ./parts/board
import ./parts/camera
import ./parts/course
import ./parts/hits
import ./parts/junction
import ./parts/route
import ./parts/screen
import ./parts/traffic

pub const screen_width = screen.screen_width
pub const screen_height = screen.screen_height
pub const horizon_line = camera.horizon_line
pub const car_line = camera.car_line
pub const clear_ink: Ink = art.clear_ink
pub const segment_length = course.segment_length
pub const widening_segments = junction.widening_segments
pub const junction_segments = junction.junction_segments
pub const most_vehicles = traffic.most_vehicles

pub type Board = board.Board
pub type Car = camera.Car
pub type Vehicle = traffic.Vehicle
pub type Across = course.Across
pub type HalfWidth = camera.HalfWidth
pub type SolidHalfWidth = course.SolidHalfWidth
pub type Length = camera.Length
pub type Move = camera.Move
pub type Signals = board.Signals
pub type Hit = hits.Hit
pub type Thing = hits.Thing
pub type Leg = route.Leg

pub type Course = course.Course
pub type Stretch = course.Stretch
pub type StretchId = course.StretchId
pub type Section = course.Section
pub type Curve = course.Curve
pub type Slope = course.Slope
pub type Ending = course.Ending
pub type Fork = course.Fork
pub type Spread = course.Spread
pub type Side = course.Side
pub type Sign = course.Sign
pub type BadCourse = course.BadCourse

pub type Art = art.Art
pub type Ink = screen.Ink
pub type Strip = art.Strip
pub type Band = art.Band
pub type Paint = art.Paint
pub type Surface = art.Surface
pub type Sky = art.Sky
pub type Picture = art.Picture
pub type PictureId = art.PictureId
pub type Extent = art.Extent
pub type Look = art.Look
pub type Zoom = art.Zoom
