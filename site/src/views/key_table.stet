// What each stand-in in the copy replaced.
import fields
import extra/data_table
import ../rules/review { Item }

pub data Row { stand_in: Text, original: Text, uses: Int }
pub Row is fields.Fields

fn rows_of(items: [Item]) -> List<Row> {
  var rows = Map<Text, Row>()
  for item in items {
    stand_in = item.stand_in else continue
    rows.get_or_insert(stand_in, Row { stand_in, original: item.text, uses: 0 }).uses += 1
  }

  rows.values()
}

pub view KeyTable(items: List<Item>) {
  live columns = [
    data_table.column("stand_in", "Stand-in"),
    data_table.column("original", "Real words"),
    data_table.column("uses", "Uses", numeric: true),
  ]
  live table = data_table.table(rows_of(items), row => row.stand_in, @columns, is_paged: false)

  <section class="panel" aria-label="What's in the key">
    <header>
      <h2>"What's in the key"</h2>
      <data_table.Search table={@table} label="Search the key"/>
    </header>
    <data_table.Table
      table={@table}
      label="Stand-ins"
      empty="Nothing was replaced."
      cards={false}
      style.max-height="24rem"
    />
  </section>
}
