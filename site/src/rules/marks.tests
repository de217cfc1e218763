fn marks_on(spots: [Int]) -> Marks {
  var marks = Marks(100)
  for spot in spots { expect marks.add(spot) is none }
  marks
}

test "a mark has to be beyond the one before it" {
  var marks = marks_on([10, 20])
  expect marks.add(each(-1, 5, 15, 20)) == :out_of_order
  expect marks.add(21) is none
  expect marks.spots == [10, 20, 21]
}

test "a mark has to leave room for the rest" {
  var marks = Marks(100)
  expect marks.add(93) == :leaves_no_room
  for spot in 92..100 { expect marks.add(spot) is none }
  expect marks.is_complete()
}

test "there's no ninth mark" {
  var marks = marks_on([1, 2, 3, 4, 5, 6, 7, 8])
  expect marks.add(50) == :all_placed
}

test "a mark that slides stops short of its neighbors, and of the ends of the road" {
  var marks = marks_on([10, 20, 30])
  marks.slide(1, 25)
  expect marks.spots == [10, 25, 30]
  marks.slide(1, 99)
  expect marks.spots == [10, 29, 30]
  marks.slide(1, 0)
  marks.slide(0, -50)
  marks.slide(2, 500)
  expect marks.spots == [0, 11, 94]
}
