// Runs the text of an analysis through the program, for the tests of any module.
import ./analysis
import ./output
import ./sheet { Columns }

pub fn sheet_of(source: Str, columns: Columns? = none) -> Text {
  output.render(analysis.parse(source), :sheet(columns), _ => {})
}

pub fn listing_of(source: Str) -> Text {
  output.render(analysis.parse(source), :listing, _ => {})
}
