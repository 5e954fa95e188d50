// Brings a station's past to the level of its present.
import ./breaks { Break }
import ./records { Degrees, Month, Temperature, season_of }

// Returns the text to write for one month, given the text that was recorded, the temperature that
// was read from it, and the station's breaks.
pub fn adjusted_cell(
  recorded: Str,
  temperature: Temperature?,
  month: Month,
  history: [Break],
) -> Text {
  // Readings from the last break on stay exactly as recorded.
  claim if history.all(found => found.month <= month) { result == recorded }

  // Sizes for other seasons never touch a reading.
  claim if history.all(
    found => found.parts.all(part => part.season is some(own) and own != season_of(month))
  ) {
    result == recorded
  }

  // Missing months stay missing.
  claim if temperature is none { result == recorded }

  // A reading moves by the later breaks' sizes for its season, and by nothing else.
  spec later = history.filter(found => found.month > month).sum(found => found.size_for(month))
  claim if temperature is some(degrees) {
    result == if later == 0 { recorded } else { (degrees + later).text() }
  }

  degrees = temperature else return recorded
  var correction: Degrees = 0
  for found in history {
    if month < found.month { correction += found.size_for(month) }
  }

  if correction == 0 { recorded } else { (degrees + correction).text() }
}
