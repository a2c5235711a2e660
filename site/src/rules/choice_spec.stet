// How far a pit is from one that was chosen, block by block. None of this runs.
import ./choice { Choice }
import ./ground { Block }
import ./mine { Mine, Pit }
import ./spec { is_rock }

// How many blocks of rock are in one of the two pits and not in the other.
pub spec fn blocks_apart(choice: Choice, mine: Mine, pit: Pit) -> Int {
  range_list(0, mine.ground.width())
    .sum(column => column_apart(choice, mine, pit, column, mine.ground.height))
}

// The same, for the top `rows` of one column.
pub spec fn column_apart(choice: Choice, mine: Mine, pit: Pit, column: Int, rows: Int) -> Int {
  range_list(0, rows).count(row => not agrees(choice, mine, pit, Block { column, row }))
}

// The block is rock in both pits, or in neither.
pub spec fn agrees(choice: Choice, mine: Mine, pit: Pit, block: Block) -> Bool {
  (is_rock(choice.mine, block) and choice.pit.has(block))
    == (is_rock(mine, block) and pit.has(block))
}
