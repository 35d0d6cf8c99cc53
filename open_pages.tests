test "the tightest page that fits is taken first, and an empty one last" {
  var open = OpenPages.new()
  for page, gap in [page_cells, 3, 700, 64, 63] { open.add(page, gap) }
  expect List.filled_by(5, _ => open.take_fitting(4)) == [4, 3, 2, 0, none]
  expect open.take_empty() is none and open.take_fitting(3) == 1
}

test "removing a page leaves the others in its bin" {
  var open = OpenPages.new()
  for page in 0..3 { open.add(page, 5) }
  for page in [0, 2, 0, 9] { open.remove(page) }
  expect open.take_fitting(1) == 1 and open.take_fitting(1) is none
}
