// The drawers that the page starts with, so that there's something to search.
import ../rules/cabinet { Cabinet }
import ./sheet

const sample_csv: [u8] = embed "sample.csv"

pub const stocked =
  Cabinet.of(sheet.read(sample_csv.utf8_lossy()) catch _ { panic("the sample reads") })
