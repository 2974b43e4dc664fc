test "a person stands taller than the first bar, and leans to about its height" {
  expect postman(Pose {}).bounds().top > 160.0
  expect postman(Pose { lean: 1 }).bounds().top < 105.0
}

test "leaning back keeps Grandmother and her handbag off the ground" {
  expect grandmother(Pose { lean: F64(each(0..=10)) / 10.0 }).bounds().bottom > -2.0
}
