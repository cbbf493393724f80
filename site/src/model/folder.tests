import ../math/helpers { matrix_of }

type Pick = Int where 0 <= it < 3
type Deed = retype(Pick) | leave | turn_to(Pick) | check(Pick)

const written: List<Text> = ["1 2", "3 4", "5 6"]

// The model has a text for each system that has been given one, and the box apart from those. Text
// is drawn from the systems' own, so that it often matches.
test "each system has its own text, whatever is typed, left and checked" (deeds: List<Deed>) {
  var folder = Folder(matrix_of(written[0]))
  var kept = Map<Int, Text>(), open = 0, box = written[0]
  for deed in deeds {
    match deed {
      :retype(pick) => {
        folder.text = written[pick]
        box = written[pick]
      }
      :leave => {
        folder.leave()
        kept[open] = box
      }
      :turn_to(other) => {
        folder.turn_to(matrix_of(written[other]))
        if other != open {
          kept[open] = box
          open = other
          box = kept.get(open) else written[open]
        }
      }
      :check(start) => {
        folder.hand_over(matrix_of(written[start]))
        if kept.get(open) == box { _ = kept.swap_remove(open) }
        kept[start] = box
        open = start
      }
    }

    expect folder.text == box
  }
}

test "checking another system's text gives the open one back what it had" {
  (first, second) = (matrix_of("1 2"), matrix_of("3 4"))
  var folder = Folder(first)
  folder.text = "1 2\n\n2"
  folder.leave()
  folder.text = "3 4\n\n6 8"
  folder.hand_over(second)
  expect folder.text == "3 4\n\n6 8"
  folder.turn_to(first)
  expect folder.text == "1 2\n\n2"
}
