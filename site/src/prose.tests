type Number = Int where 1 <= it <= 4

// A browser counts on from the number of a list's first step.
fn numbers_on_screen(lines: [ShownLine]) -> List<Int> {
  blocks(lines).flat_map(block => {
    :step(first) = block[0].style else panic("every line is a step")
    List.filled_by(block.size, i => first + i)
  })
}

test "a step has the number that was typed, unless it's in a run of ones" (typed: List<Number>) {
  var expected = List<Int>(), ones = 0
  for number in typed {
    ones = if number == 1 { ones + 1 } else { 0 }
    expected.push(max(ones, number))
  }

  expect numbers_on_screen(typed.map(it => ShownLine { style: :step(it), runs: [] })) == expected
}
