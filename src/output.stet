// Derives each word of an analysis, and writes the results as a sheet or a listing.
import ./analysis { Analysis }
import ./derivation
import ./listing
import ./sheet { Columns, Sheet }
import ./warnings

pub type Format = sheet(Columns?) | listing

// What has been written so far.
type Draft = sheet(Sheet) | listing(Text)

// Each word is derived once, and its steps are dropped before the next word's are made. So the
// warnings are handed to `warn` as they're found.
pub fn render(analysis: Analysis, format: Format, warn: fn(Str)) -> Text {
  for warning in warnings.about_names(analysis) { warn(warning) }

  var draft: Draft = match format {
    :sheet(columns) => :sheet(Sheet.new(analysis.title, columns))
    :listing => :listing("")
  }

  for word in analysis.words {
    steps = derivation.derive(word, analysis.rules, analysis.default_label)
    surface = steps[steps.size - 1].panel
    if warnings.about_default(analysis, word, surface) is some(warning) { warn(warning) }
    match edit draft {
      :sheet(sheet) => sheet.add_word(word, steps)
      :listing(text) => listing.add_word(edit text, word, surface)
    }
  }

  match take draft {
    :sheet(sheet) => sheet.finish()
    :listing(text) => text
  }
}
