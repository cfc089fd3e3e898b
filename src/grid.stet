// The town's street plan: 10 columns by 8 rows of blocks, from A1 in the north-west to J8.

pub const columns = 10
pub const rows = 8
pub const block_count = columns * rows

const block_meters = 200

// Blocks are numbered row by row.
pub type BlockIndex = Int where 0 <= it < block_count
pub data Block { index: BlockIndex }

// Makes a table with a value for each block.
pub fn by_block<T: Plain>(value_for: pure fn(Block) -> T) -> [T; block_count] {
  claim every block: Block { identical(result[block.index], value_for(block)) }

  var values = [value_for(Block { index: 0 }); block_count]
  for index in 1..block_count { values[index] = value_for(Block { index }) }
  values
}

pub const blocks = by_block(block => block)

pub fn block_at(column: Int, row: Int) -> Block? {
  if 0 <= column < columns and 0 <= row < rows {
    Block { index: row * columns + column }
  } else {
    none
  }
}

pub fn Block.column(self) -> Int { @index % columns }
pub fn Block.row(self) -> Int { @index / columns }

pub spec fn blocks_apart(a: Block, b: Block) -> Int {
  (a.index % columns - b.index % columns).abs() + (a.index / columns - b.index / columns).abs()
}

// Blocks that only meet at a corner don't touch.
pub spec fn touch(a: Block, b: Block) -> Bool { blocks_apart(a, b) == 1 }

pub fn Block.neighbors(self) -> List<Block> {
  claim every other: Block { result.has(other) == touch(self, other) }

  var found = List<Block>()
  if @row() > 0 { found.push(Block { index: @index - columns }) }
  if @column() > 0 { found.push(Block { index: @index - 1 }) }
  if @column() < columns - 1 { found.push(Block { index: @index + 1 }) }
  if @row() < rows - 1 { found.push(Block { index: @index + columns }) }
  found
}

// The walk along the streets from the middle of one block to the middle of another.
pub fn Block.meters_to(self, other: Block) -> Int {
  claim result == 200 * blocks_apart(self, other)

  ((@column() - other.column()).abs() + (@row() - other.row()).abs()) * block_meters
}

pub Block is Shown {
  fn text(self) -> Text { "{Char(u8('A' + @column()))}{@row() + 1}" }
}

pub Block is FromText {
  misfit = "must be a block from A1 to J8"

  fn read(text: Str) -> Block? {
    [letter, digit] = text.bytes else return none
    block_at(Int(letter) - 'A', Int(digit) - '1')
  }
}

// For blocks that the program itself names.
pub fn block(name: Str) -> Block { Block.read(name) else panic("that isn't a block's name") }
