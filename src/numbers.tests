test "a full block is jumped over, until one of its keys is freed" {
  var full = FullBlocks(), taken = Map<Text, Text>(), log = Edits<Block, ()>()
  for number in 0..1234 {
    taken["n{number}"] = "ann"
    fill(edit full, "n{number}", taken, edit log)
  }

  expect full.has(Block { prefix: "n11", digits: 2 })
    and not full.has(Block { prefix: "n12", digits: 2 })
  expect first_free(full, "n", 2, taken) == 1234 and first_free(full, "n1", 2, taken) == 234

  number = each(2, 10, 99, 100, 555, 1000, 1199)
  taken.swap_remove("n{number}")
  free(edit full, "n{number}", edit log)
  expect first_free(full, "n", 2, taken) == number
}
