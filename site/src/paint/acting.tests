test "a crow's head, wings and belly each follow their own part of the scarecrow" {
  pose = Pose {
    head: Offset { x: 500, y: 100 },
    left: Offset { x: -50, y: 200 },
    right: Offset { x: 150, y: -300 },
    body: Offset { x: 100, y: 0 },
  }

  idle = Puppet { face: Face { side: 1.0 } }
  puppet = in_character(idle, [pose], Performance { pose, frame: 0, strength: 1.0 }, 0, 0.2)
  expect puppet.neck.tip == point(100.0, -56.0) and puppet.body == point(20.0, -36.0)
  expect puppet.left.tip == point(-66.0, -6.0) and puppet.right.tip == point(86.0, -106.0)
}
