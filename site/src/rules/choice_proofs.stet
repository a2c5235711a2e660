// Why the quick count of the blocks between two pits is right, and what a count of 0 means.
import ./choice { Choice, are_one_size, rows_in_one }
import ./choice_spec { agrees, column_apart }
import ./ground { Block }
import ./mine { Mine, Pit }
import ./spec

// Comparing the runs counts the same as going down the column a row at a time.
pub proof fn runs_apart(choice: Choice, mine: Mine, pit: Pit, column: Int, rows: Size) {
  require are_one_size(choice.mine, mine), spec.fits(mine, pit)
  require 0 <= column < mine.ground.width(), rows <= mine.ground.height
  claim column_apart(choice, mine, pit, column, rows) == rows_in_one(
    (mine.ground.surface(column), min(pit.depths[column], rows)),
    (choice.mine.ground.surface(column), min(choice.pit.depths[column], rows)),
  )

  decreases rows

  if rows > 0 { runs_apart(choice, mine, pit, column, rows - 1) }
}

pub proof fn none_apart(choice: Choice, mine: Mine, pit: Pit, columns: Size) {
  require are_one_size(choice.mine, mine), spec.fits(mine, pit), columns <= mine.ground.width()

  spec count = range_list(0, columns)
    .sum(column => column_apart(choice, mine, pit, column, mine.ground.height))
  claim count >= 0
  claim (count == 0)
    == every block: Block { block.column >= columns or agrees(choice, mine, pit, block) }

  decreases columns

  if columns > 0 {
    none_apart(choice, mine, pit, columns - 1)
    none_apart_in_column(choice, mine, pit, columns - 1, mine.ground.height)
  }
}

proof fn none_apart_in_column(choice: Choice, mine: Mine, pit: Pit, column: Int, rows: Size) {
  require are_one_size(choice.mine, mine), spec.fits(mine, pit)
  claim (column_apart(choice, mine, pit, column, rows) == 0)
    == every row in 0..rows { agrees(choice, mine, pit, Block { column, row }) }
  decreases rows

  if rows > 0 { none_apart_in_column(choice, mine, pit, column, rows - 1) }
}
