import ./plain { rectangle }

test "a point has to be inside its outline or on it" {
  (x, y) = (each(-1..=10), each(-1, 0, 3, 4, 9, 10))
  outline = rectangle(0, 0, 9, 9) + rectangle(6, 3, 3, 6)
  entering = [Form { width: 0 }, Form { outline, width: 9, entry: Entry { x, y } }]
  leaving = [Form { outline, width: 9, exit: Exit { x, y } }]
  is_in_hole = 3 < x < 6 and 3 < y < 6
  if 0 <= x <= 9 and 0 <= y <= 9 and not is_in_hole {
    expect Font.new(entering, 10, 20) succeeds
    expect Font.new(leaving, 10, 20) succeeds
  } else {
    expect Font.new(entering, 10, 20) fails :entry_off_ink(1)
    expect Font.new(leaving, 10, 20) fails :exit_off_ink(0)
  }
}

test "a point just inside a curve is accepted at every size" {
  outline: List<Step> = [:move(0, 0), :quad(500, 40, 1000, 0)]
  form = Form { outline, width: 1000, exit: Exit { x: 500, y: 19 } }
  expect Font.new([form], 1000, each(1, 12, 1024)) succeeds
}

test "a refusal names the form and the point" {
  expect "{BadForm.entry_off_ink(3)}" == "form 3's entry point isn't inside its outline or on it"
  expect "{BadForm.exit_off_ink(0)}" == "form 0's exit point isn't inside its outline or on it"
}

test "the tip of a rounded stroke is on the ink" {
  outline: List<Step> = [:move(0, 0), :quad(-100, 50, 0, 100), :line(300, 100), :line(300, 0)]
  form = Form { outline, width: 300, exit: Exit { x: -50, y: 50 } }
  expect Font.new([form], 1000, 20) succeeds
}
