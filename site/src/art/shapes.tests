fn is_about(distance: F32, wanted: F32) -> Bool { (distance - wanted).abs() < 0.01 }

test "a shape's distance is negative inside it, and positive outside" {
  expect is_about(oval(50, 50, 20, 10).distance(vec2(75, 50)), 5)
  expect is_about(dot(50, 50, 20).distance(vec2(50, 45)), -15)
  expect is_about(line(10, 10, 10, 90, 8).distance(vec2(3, 50)), 3)
  expect is_about(box(10, 20, 90, 60).distance(vec2(50, 25)), -5)
  expect triangle(0, 90, 50, 10, 99, 90).distance(vec2(15, 20)) > 0
  expect triangle(0, 90, 50, 10, 99, 90).distance(vec2(50, 20)) < 0
}
