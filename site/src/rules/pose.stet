// One instant of a fling. Poses are in whole numbers, so that claims about them are exact.
import ./plane { Point, point }
import ./skeleton { Grip }

// How far a part of the body is from where it rests.
pub data Offset { x: Int = 0, y: Int = 0 }

pub fn Offset.nearest(exact: Point) -> Offset {
  Offset { x: exact.x.round().to_int_clamped(), y: exact.y.round().to_int_clamped() }
}

pub fn Offset.to_point(self) -> Point { point(F64(@x), F64(@y)) }

// The distance across or the distance down, whichever is greater.
pub fn Offset.reach(self) -> Int { max(@x.abs(), @y.abs()) }

// The crows and the claims about them both measure by `reach`, so a slip in it would fool both.
pub proof fn reach_is_along_the_longer_axis(offset: Offset) {
  claim if offset.reach() returns reach {
    -reach <= offset.x <= reach
      and -reach <= offset.y <= reach
      and (reach == offset.x.abs() or reach == offset.y.abs())
  }
}

// For the scarecrow these are his hat, sleeves and chest. A crow uses its head, wings and belly.
pub data Pose {
  head: Offset = Offset {},
  left: Offset = Offset {},
  right: Offset = Offset {},
  body: Offset = Offset {},
}

pub fn Pose.parts(self) -> [Offset; 4] { [@head, @left, @right, @body] }

pub fn Pose.at(self, grip: Grip) -> Offset {
  match grip {
    :hat => @head
    :left_sleeve => @left
    :right_sleeve => @right
  }
}

expect Offset { x: 3, y: -8 }.reach() == 8
expect Offset { x: -9, y: 8 }.reach() == 9
expect Offset.nearest(point(2.6, -2.6)) == Offset { x: 3, y: -3 }
