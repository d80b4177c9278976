import test_tabs { css, wait }
import ./visitor { color_at, drag_to, is_crow, is_painted, open_field, press_at }

with test_tabs

test "his hat and each sleeve stretch to the pointer, and come back" {
  set_time_limit(3m)
  (x, y) = each((645.0, 390.0), (490.0, 580.0), (790.0, 562.0))
  tab = open_field()
  expect is_painted(tab, x, y) and not is_painted(tab, 1200.0, 200.0)
  press_at(tab, x, y)
  drag_to(tab, 1200.0, 200.0)
  expect is_painted(tab, 1200.0, 200.0) and not is_painted(tab, 645.0, 390.0)
  tab.pointer_up()
  wait(5s)
  expect is_painted(tab, x, y) and not is_painted(tab, 1200.0, 200.0)
}

test "dragging the empty sky does nothing" {
  set_time_limit(3m)
  tab = open_field()
  press_at(tab, 900.0, 420.0)
  drag_to(tab, 1200.0, 450.0)
  expect is_painted(tab, 645.0, 390.0) and not is_painted(tab, 1200.0, 450.0)
}

test "a second finger can't take him or drop him, and an interrupted touch lets him go" {
  set_time_limit(3m)
  tab = open_field()
  tab.finger_down(css("#cast"), 645.0, 390.0)
  tab.finger_down(css("#cast"), 490.0, 580.0, finger: 2)
  tab.finger_move(css("#cast"), 1200.0, 450.0)
  tab.finger_move(css("#cast"), 100.0, 450.0, finger: 2)
  tab.finger_up(finger: 2)
  wait(1s)
  expect is_painted(tab, 1200.0, 450.0)
  tab.cancel_touch()
  wait(5s)
  expect is_painted(tab, 645.0, 390.0) and not is_painted(tab, 1200.0, 450.0)
}

test "the bunting follows the pointer, and springs back" {
  set_time_limit(3m)
  tab = open_field()
  expect is_painted(tab, 256.0, 261.0) and not is_painted(tab, 256.0, 440.0)
  press_at(tab, 256.0, 275.0)
  drag_to(tab, 256.0, 440.0)
  expect is_painted(tab, 256.0, 440.0) and not is_painted(tab, 256.0, 261.0)
  tab.pointer_up()
  wait(5s)
  expect is_painted(tab, 256.0, 261.0) and not is_painted(tab, 256.0, 440.0)
}

test "one finger can take his hat while another holds the bunting down across it" {
  set_time_limit(3m)
  tab = open_field()
  tab.finger_down(css("#cast"), 576.0, 285.0)
  tab.finger_move(css("#cast"), 576.0, 400.0)
  wait(600ms)
  tab.finger_down(css("#cast"), 645.0, 390.0, finger: 2)
  tab.finger_move(css("#cast"), 1200.0, 450.0, finger: 2)
  wait(600ms)
  expect is_painted(tab, 1200.0, 450.0) and is_painted(tab, 576.0, 400.0)
}

test "switching to another window lets go of him and the bunting, every time" {
  set_time_limit(3m)
  tab = open_field()
  for _ in 0..2 {
    tab.finger_down(css("#cast"), 645.0, 390.0)
    tab.finger_move(css("#cast"), 1200.0, 450.0)
    tab.finger_down(css("#cast"), 256.0, 275.0, finger: 2)
    tab.finger_move(css("#cast"), 256.0, 440.0, finger: 2)
    wait(1s)
    expect is_painted(tab, 1200.0, 450.0) and is_painted(tab, 256.0, 440.0)

    // The fingers are still down afterward, and moving them doesn't take hold again.
    tab.hide()
    tab.show()
    tab.finger_move(css("#cast"), 1201.0, 450.0)
    tab.finger_move(css("#cast"), 257.0, 440.0, finger: 2)
    wait(5s)
    expect is_painted(tab, 645.0, 390.0) and not is_painted(tab, 1200.0, 450.0)
    expect not is_painted(tab, 256.0, 440.0)
    expect tab.texts(css(".rank-0")).size == 1
    tab.finger_up()
    tab.finger_up(finger: 2)
  }
}

test "a mouse that's lifted beyond the field lets him go" {
  set_time_limit(3m)
  tab = open_field()
  press_at(tab, 645.0, 390.0)
  tab.point_at(css("footer"), 100.0, 30.0)
  wait(1s)
  expect not is_painted(tab, 645.0, 390.0)
  tab.pointer_up()
  wait(5s)
  expect is_painted(tab, 645.0, 390.0)
}

test "a click plucks the bunting, and a right click doesn't" {
  set_time_limit(3m)
  is_right = each(false, true)
  tab = open_field()
  tab.point_at(css("#cast"), 544.0, 285.0)
  if is_right {
    tab.right_click(css("#cast"))
  } else {
    tab.pointer_down()
    tab.pointer_up()
  }

  wait(600ms)
  expect is_crow(tab, 544.0, 242.0) == is_right
}

test "a mouse that opens the browser's menu lets go of him, or of the bunting" {
  set_time_limit(3m)
  (from, to) = each(((645.0, 390.0), (1200.0, 450.0)), ((256.0, 275.0), (256.0, 440.0)))
  tab = open_field()
  press_at(tab, from.0, from.1)
  drag_to(tab, to.0, to.1)
  expect is_painted(tab, to.0, to.1)

  // The menu takes the mouse, so the page never hears that the button was let go.
  tab.fire_event(css("#cast"), "contextmenu")
  wait(5s)
  expect is_painted(tab, 645.0, 390.0) and not is_painted(tab, to.0, to.1)
}

test "time stands still while the tab is hidden, so no show is missed" {
  set_time_limit(3m)
  tab = open_field()
  tab.click("Lash")
  wait(5s)
  tab.hide()
  wait(1m)
  tab.show()
  wait(400ms)
  expect tab.texts(css(".gossip li")) == ["He went like this."]
  wait(1600ms)
  expect tab.texts(css(".gossip li")) == ["He went like this.", "No, like this."]
}

test "the mosaic fills a window of any shape, with blue sky above and a golden field below" {
  set_time_limit(3m)
  tab = open_field()
  for (width, height) in [(390, 800), (1900, 600)] {
    tab.resize(width, height)
    wait(600ms)
    box = tab.bounding_box(css("#backdrop"))
    for x in [1.0, box.width - 2.0] {
      sky = tab.color_at(css("#backdrop"), x, 1.0)
      ground = tab.color_at(css("#backdrop"), x, box.height - 2.0)
      expect sky.b > sky.r + 40 and ground.r > ground.b + 40
      for step in 0..20 {
        expect tab.color_at(css("#backdrop"), x, box.height * F64(step) / 20.0).a > 250
      }
    }

    expect not tab.overflows_horizontally(css("html"))
  }
}

test "the flags stop fluttering for someone who asks for less motion" {
  set_time_limit(3m)
  tab = open_field()
  for is_reduced in [false, true] {
    tab.set_reduced_motion(is_reduced)
    wait(200ms)
    before = List.filled_by(16, x => color_at(tab, 632.0 + F64(x), 316.0))
    wait(600ms)
    after = List.filled_by(16, x => color_at(tab, 632.0 + F64(x), 316.0))
    expect (before == after) == is_reduced
  }
}

test "there's no firework for someone who asks for less motion" {
  set_time_limit(3m)
  is_reduced = each(false, true)
  tab = open_field()
  tab.set_reduced_motion(is_reduced)
  tab.click("Droop")
  wait(16400ms)

  // It bursts on one side of him or the other.
  expect [294.0, 986.0].any(x => is_painted(tab, x, 453.0)) == not is_reduced
}
