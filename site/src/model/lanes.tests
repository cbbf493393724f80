import ../math/helpers { matrix_of }
import ./notebook { Notebook, Turn }

test "a route shares the lanes of the one that it follows furthest" {
  var book = Notebook(matrix_of("2 0 2; 0 3 3"))
  book.go_to(0, 1)
  book.play(:swap(0, 1))
  book.go_to(1, 4)
  book.play(:swap(0, 1))
  expect lanes_of(book.attempts) == [[0, 0, 0], [0, 0, 1, 1, 1], [0, 0, 1, 1, 1, 2, 2]]

  book.erase(1)
  book.go_to(0, 1)
  book.play(:swap(0, 1))
  expect lanes_of(book.attempts) == [[0, 0, 0], [0, 0, 1, 1, 1, 1, 1], [0, 0, 1, 1, 2]]
}

test "routes share a stop where they have the same move, however it's written" {
  var book = Notebook(matrix_of("1 0 2; 0 1 3"))
  book.play(:swap(0, 1))
  book.replay([Turn { position: 0, move: :swap(1, 0) }, Turn { position: 1, move: :swap(0, 1) }], 2)
  expect lanes_of(book.attempts) == [[0], [0, 1, 1], [0, 1, 2]]
}

expect lanes_of(Notebook(matrix_of("1 5")).attempts) == [[0]]
