const three_x: Expr = :product(:whole(3), :x)
const example: Expr = :product(:power(:x, :whole(2)), :call(:sin, three_x))

expect example.size() == 8 and example.depth() == 4
expect example.varies() and not Expr.power(:e, :whole(2)).varies()
expect example.part_at([1, 0]) == three_x
expect example.part_at([1, 1]) is none
expect three_x.places() == [[0], [1], []]

test "each part has one place" (expr: Expr) {
  places = expr.places()
  expect Set.of(places).size == expr.size()
  expect places.all(place => expr.part_at(place) is not none)
}
