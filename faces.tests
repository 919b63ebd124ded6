fn first_four(
  topology: Topology,
  input_color: ColorCorner,
  output_color: ColorCorner,
) -> List<[Int; 3]> {
  List.filled_by(4, number => triangle(Layout { topology, input_color, output_color }, number))
}

test "strips and fans come out as Vulkan defines them" {
  expect first_four(:strip, :first, :first) == [[0, 1, 2], [1, 3, 2], [2, 3, 4], [3, 5, 4]]
  expect first_four(:fan, :first, :first) == [[1, 2, 0], [2, 3, 0], [3, 4, 0], [4, 5, 0]]
}

test "strips and fans come out as OpenGL defines them" {
  expect first_four(:strip, :last, :last) == [[0, 1, 2], [2, 1, 3], [2, 3, 4], [4, 3, 5]]
  expect first_four(:fan, :last, :last) == [[0, 1, 2], [0, 2, 3], [0, 3, 4], [0, 4, 5]]
}

test "a quadrilateral is cut through its color corner" {
  expect first_four(:quads, :first, :first) == [[0, 1, 2], [0, 2, 3], [4, 5, 6], [4, 6, 7]]
  expect first_four(:quads, :last, :last) == [[0, 1, 3], [1, 2, 3], [4, 5, 7], [5, 6, 7]]
  expect first_four(:quad_strip, :first, :first) == [[0, 1, 3], [0, 3, 2], [2, 3, 5], [2, 5, 4]]
  expect first_four(:quad_strip, :last, :last) == [[2, 0, 3], [0, 1, 3], [4, 2, 5], [2, 3, 5]]
}

test "a change of convention rotates each triangle" {
  expect first_four(:strip, :last, :first) == [[2, 0, 1], [3, 2, 1], [4, 2, 3], [5, 4, 3]]
  expect first_four(:strip, :first, :last) == [[1, 2, 0], [3, 2, 1], [3, 4, 2], [5, 4, 3]]
}
