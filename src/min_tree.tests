type Small = Int where -5 <= it <= 20
type Place = Int where 0 <= it <= 40

test "the tree finds what a search of the row would" (size: Place, changes: List<(Place, Small?)>) {
  var tree = MinTree(size), row = List.filled(size, unset)
  expect tree.first_at_most(20) is none
  for (place, number) in changes {
    if place >= size { continue }
    tree.set(place, number else unset)
    row[place] = number else unset
    for limit in -6..=20 {
      expect tree.first_at_most(limit) == row.find_where(each => each <= limit)
    }
  }
}
