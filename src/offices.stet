// Reads the administrator's offices file, which is CSV with a row for each network of phones. It
// says both who may use the directory and which office they're calling from.
import addr
import csv
import ./names { Name }
import ./sheet

data Row is csv.Csv { network: addr.Net, site: Text }

pub data RepeatedNetwork { line: Int }

pub RepeatedNetwork is Shown {
  fn text(self) -> Text { "line {@line}: this network is already in the file" }
}

pub data NotUtf8 {}

pub NotUtf8 is Shown {
  fn text(self) -> Text { "it isn't UTF-8 text" }
}

pub type Offices { sites: addr.Table<Name> }

pub fn parse(file: [u8]) -> Offices {
  parts = sheet.cut_after_first_row<Row>(file)
  body = parts.body.utf8() else fail NotUtf8 {}

  // Empty lines keep each row on its own line of the file, which the library's failures give.
  tidied = parts.stand_in() + "\n".repeat(parts.body_line - 1) + body
  var reader = csv.named_reader(tidied, ','), sites = addr.Table.new<Name>()
  while reader.next() {
    row = reader.decode<Row>(csv.RecordOptions { trim_cells: true })
    if sites.put(row.network, Name(row.site)) is not none {
      fail RepeatedNetwork { line: reader.line }
    }
  }

  Offices { sites }
}

// Returns none for a stranger, and a blank name for a phone that belongs to no office.
pub fn Offices.site_of(self, phone: addr.Addr) -> Name? { @sites.longest_match(phone) }
