fn villagers(numbers: [Int]) -> List<Dancer> { numbers.map(number => Dancer.villager(number)) }

test "a ring steps one place, and leaves the other places alone" {
  ring = Ring { places: [4, 0, 3, 1] }
  var dancers = villagers([0, 1, 2, 3, 4])
  ring.step(:clockwise, edit dancers)
  expect dancers == villagers([4, 3, 2, 0, 1])
  ring.step(:anticlockwise, edit dancers)
  expect dancers == villagers([0, 1, 2, 3, 4])
  ring.step(:anticlockwise, edit dancers)
  expect dancers == villagers([3, 4, 2, 1, 0])
}
