import ./bunting { Bunting, Pluck }
import ./ticks { second }

data Line { string: Bunting = Bunting(), crow: Perch = Perch {}, highest: F64 = 0.0 }

fn Line.run(edit self, ticks: Int, is_clinging: Bool = false) {
  for _ in 0..ticks {
    @string.tick()
    @crow.ride(@string.dips[17], @string.speeds[17], is_clinging)
    if @crow.toss is not none { @highest = max(@highest, -@crow.dip) }
    expect @crow.dip <= @string.dips[17]
  }
}

fn height_after_pluck(dip: F64, is_clinging: Bool = false) -> F64 {
  var line = Line {}
  for tick in 0..second {
    line.string.hold(Pluck { knot: 19, dip: dip * F64(tick) / F64(second) })
    line.run(1)
  }

  line.string.let_go()
  line.run(3 * second, is_clinging: is_clinging)
  line.highest
}

expect 30.0 < height_after_pluck(60.0) < height_after_pluck(200.0)
expect height_after_pluck(200.0, is_clinging: true) == 0.0

test "a tap is enough to bounce a crow" { expect height_after_pluck(0.0) > 80.0 }

test "however it's plucked, the crow lands again and the string goes still" (
  plucks: [(Knot, i16, u8); 6],
) {
  var line = Line {}
  for (knot, dip, ticks) in plucks {
    line.string.hold(Pluck { knot, dip: F64(dip) })
    line.run(ticks % 16)
    line.string.let_go()
    line.run(ticks / 16)
  }

  line.run(8 * second)
  expect line.crow.toss is none
  expect line.string.dips.all(dip => dip.abs() < 1.0)
}
