test "earshot is a circle, and includes its edge" {
  sound = Sound { call: Call(:a4, 1), from: Point(100, 200), reach: 50 }
  expect sound.reaches(Point(100, 200))
  expect sound.reaches(Point(130, 240)) and sound.reaches(Point(60, 170))
  expect not sound.reaches(Point(131, 240)) and not sound.reaches(Point(100, 149))
}

test "a stroke counts for two notes, in either direction" {
  expect Call(:a4, 2).distance(Call(:d5, 2)) == 2
  expect Call(:a4, 2).distance(Call(:a4, 3)) == 2
  expect Call(:a4, 2).distance(Call(:g4, 4)) == 5
  expect Call(:g3, 5).distance(Call(:a5, 1)) == 19
}
