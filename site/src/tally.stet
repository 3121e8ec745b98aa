import fields
import extra/data_table

import ./census { Census }
import ./fern { Fern }
import ./foliage
import ./lettering { Letters }
import ./wording
import ./words { Letter }

data Row { letter: Letter, leaves: Int }
Row is fields.Fields

// How many leaves a fern has of each letter.
pub view Tally(fern: Fern) {
  live census = Census.of(fern)
  live total = @census.all_leaves()
  live rows = Letter.all
    .map(letter => Row { letter, leaves: @census.leaves(letter) })
    .filter(row => row.leaves > 0)
  live columns = [
    data_table.column("letter", "Leaf"),
    data_table.column("share", "Share", sortable: false, has_data: false),
    data_table.column("leaves", "Count", numeric: true),
  ]
  live table =
    data_table.table(@rows, row => row.letter.capital(), @columns, default_sort: "-leaves")

  <data_table.Table
    table={@table}
    label="Leaves by letter"
    empty="There are no leaves, only buds."
    cards={false}
    class="tally"
  >
    view cell(row, field) {
      match field {
        "letter" => <Letters letters={[row.letter]}/>
        "leaves" => "{row.leaves.with_commas()}"
        else => <Share row={row} total={@total}/>
      }
    }
  </data_table.Table>
}

view Share(row: Row, total: Int) {
  <span class="share">
    <span
      class="bar"
      style.width="{F64(row.leaves) * 50.0 / F64(max(total, 1))}%"
      style.background-color={foliage.of(row.letter).color}
    ></span>
    {wording.share(row.leaves, max(total, row.leaves))}
  </span>
}
