test "a block's name reads back" (block: Block) { expect Block.read("{block}") == block }

expect "{blocks[0]} {blocks[12]} {blocks[79]}" == "A1 C2 J8"

test "other names are refused" {
  expect Block.read(each("", "A", "K1", "@1", "A0", "A9", "a1", "A10", "é")) is none
}

test "the map doesn't wrap around" {
  expect block("J1").neighbors() == [block("I1"), block("J2")]
  expect block("A8").neighbors() == [block("A7"), block("B8")]
}

expect block("C3").meters_to(block("E2")) == 600
