// The book of years, as a table that lies over the valley.
import extra/data_table
import ./book { Year }

pub var is_open = false

pub fn toggle() { @is_open = not @is_open }

// It isn't a dialog, since the tools and their keys go on working beside it.
pub view Years(years: List<Year>) {
  live columns = [
    data_table.column("number", "Year", sortable: false, width: 50),
    data_table.column("bites", "Bites", sortable: false, width: 68),
    data_table.column("born", "Born", sortable: false, width: 52),
    data_table.column("died", "Died", sortable: false, width: 52),
    data_table.column("deer", "Deer", sortable: false, width: 52),
  ]

  live table =
    data_table.table(years.reversed(), year => "{year.number}", @columns, is_paged: false)

  <section class="panel years">
    <data_table.Table table={@table} label="Book of years" cards={false} class="book">
      view cell(year, field) {
        if field == "bites" {
          "{year.bites.with_commas()}"
        } else {
          "{@table.cell_text(year, field)}"
        }
      }
    </data_table.Table>
  </section>
}
