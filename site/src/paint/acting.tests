test "a crow's head, wings and belly each follow their own part of the scarecrow" {
  pose = Pose {
    head: Offset { x: 500, y: 100 },
    left: Offset { x: -50, y: 200 },
    right: Offset { x: 150, y: -300 },
    body: Offset { x: 100, y: 0 },
  }

  idle = Puppet { face: Face { side: 1.0 } }
  puppet = in_character(idle, [pose], Performance { pose, frame: 0, strength: 1.0 }, 0, 0.2)
  expect puppet.neck.tip == point(100.0, -56.0) and puppet.body == point(20.0, -36.0)
  expect puppet.left.tip == point(-66.0, -6.0) and puppet.right.tip == point(86.0, -106.0)
}

test "a crow's trail follows the part that was grabbed, with the newest place first" {
  poses = List.filled_by(4, tick => Pose {
    head: Offset { x: 10 * tick },
    left: Offset { y: 20 * tick },
    right: Offset { y: -40 * tick },
  })

  expect wake(poses, 2, :hat, 0.5) == [point(10.0, -76.0), point(5.0, -76.0)]
  expect wake(poses, 2, :left_sleeve, 0.5) == [point(-56.0, -26.0), point(-56.0, -36.0)]
  expect wake(poses, 2, :right_sleeve, 0.5) == [point(56.0, -86.0), point(56.0, -66.0)]
}
