// A plain table of text. The job sheet's rows are in the order of the work, so they aren't sorted.
import fields
import extra/data_table

data Row { id: Text, cells: List<Text> }
Row is fields.Fields

// `numbers` has the headings of the columns that hold figures.
pub view Listing(
  label: Str,
  headings: List<Text>,
  numbers: List<Text>,
  rows: List<List<Text>>,
  is_narrow: Bool = false,
) {
  live columns = headings.map(heading => {
    is_number = numbers.has(heading)
    cell_class: HtmlName? = if is_number { none } else { "wrap" }
    data_table.column(heading, heading, numeric: is_number, cell_class: cell_class, has_data: false)
  })

  live records = List.filled_by(rows.size, index => Row { id: "{index}", cells: rows[index] })

  // One page of all the rows sizes its columns to fit, which a scrolling list doesn't.
  live query = data_table.Query { page_size: max(rows.size, 1) }
  live table = data_table.table(@records, row => row.id, @columns, @query)

  <data_table.Table table={@table} label={label} cards={not is_narrow} class="listing">
    view cell(row, heading) {
      if headings.find(heading) is some(index) { {row.cells[index]} }
    }
  </data_table.Table>
}
