// Every pair of neighborhoods that anyone has kept together, to sort, search or download.
import browser
import csv
import fields
import icons { Icon }
import extra/data_table { DataTable }
import ../../share/town { Town }
import ../../src/results { Tallies }
import ./togetherness

data Row {
  id: Text,
  first: Text,
  second: Text,
  border: Text,
  residents: Int,
  with_a_say: Int,
  share: Int,
}

Row is fields.Fields

pub view PairTable(town: Town, tallies: Tallies) {
  live rows = togetherness.pairs(tallies).map(pair => Row {
    id: "{pair.first}-{pair.second}",
    first: town.name(pair.first),
    second: town.name(pair.second),
    border: if town.touches(pair.first, pair.second) { "Yes" } else { "No" },
    residents: pair.together,
    with_a_say: pair.with_a_say,
    share: pair.share,
  })

  live columns = [
    data_table.column("first", "Neighborhood"),
    data_table.column("second", "Kept with"),
    data_table.column("border", "Bordering", filter: true, searchable: false),
    data_table.column("residents", "Residents", searchable: false),
    data_table.column("share", "Share", searchable: false),
  ]
  live table = data_table.table(@rows, row => row.id, @columns)

  <h2>"Pairs most often kept together"</h2>
  <DataTable table={@table} label="Pairs">
    view buttons() {
      <button
        on.click={Files.download(File([as_csv(@table.matching_rows())], "kept-together.csv"))}
      >
        <Icon name={icons.download}/>"Download"
      </button>
    }
    view cell(row, field) {
      match field {
        "residents" => "{row.residents} of {row.with_a_say}"
        "share" => <ShareBar share={row.share}/>
        else => "{@table.cell_text(row, field)}"
      }
    }
  </DataTable>
}

pub view ShareBar(share: Int) {
  <span class="share">
    <progress max="100" value={share} aria-hidden="true"></progress><span>"{share}%"</span>
  </span>
}

fn as_csv(rows: [Row]) -> Text {
  var sheet = csv.Writer.for_people(',', [:words, :words, :words, :general, :general, :general])
  sheet.write_row(["Neighborhood", "Kept with", "Bordering", "Residents", "Percent", "With a say"])
  for row in rows {
    sheet.write_row([
      row.first,
      row.second,
      row.border,
      "{row.residents}",
      "{row.share}",
      "{row.with_a_say}",
    ])
  }

  sheet.take_text()
}
