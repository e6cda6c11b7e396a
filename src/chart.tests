test "a column is as high as its busiest second" {
  expect draw([0, 0, 1, 0, 80, 20, 90, 160], 4, 2) == ["   █", " ▁██"]
}

test "a short event is stretched to the width" { expect draw([1, 2], 4, 1) == ["▄▄██"] }
test "no audience is blank" { expect draw([0], 2, 1) == ["  "] }
