import fields
import extra/data_table

import ./census { Census }
import ./fern { Fern }
import ./foliage
import ./lettering { Letters }
import ./wording
import ./words { Letter }

data Row { letter: Letter, leaves: Int, out_of: Int }
Row is fields.Fields

fn rows_of(census: Census) -> List<Row> {
  Letter.all
    .filter(letter => census.leaves(letter) > 0)
    .map(letter => Row { letter, leaves: census.leaves(letter), out_of: census.all_leaves() })
}

// How many leaves a fern has of each letter.
pub view Tally(fern: Fern) {
  live rows = rows_of(Census.of(fern))
  live columns = [
    data_table.column("letter", "Leaf"),
    data_table.column("share", "Share", sortable: false, has_data: false),
    data_table.column("leaves", "Count", numeric: true),
  ]
  live table =
    data_table.table(@rows, row => row.letter.capital(), @columns, default_sort: "-leaves")

  <data_table.Table
    table={@table}
    label="Leaves by letter"
    empty="There are no leaves, only buds."
    cards={false}
    class="tally"
  >
    view cell(row, field) {
      match field {
        "letter" => <Letters letters={[row.letter]}/>
        "leaves" => "{row.leaves.with_commas()}"
        else => <Share row={row}/>
      }
    }
  </data_table.Table>
}

view Share(row: Row) {
  <span class="share">
    <span
      class="bar"
      style.width="{F64(row.leaves) * 50.0 / F64(row.out_of)}%"
      style.background-color={foliage.of(row.letter).color}
    ></span>
    {wording.share(row.leaves, row.out_of)}
  </span>
}
