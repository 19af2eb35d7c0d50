// Text that names bands, such as "Gaining Tue 17–21, giving up Mon 6–9".
import ../../share/week { Weekday }

// Shows the text, and keeps each of its bands on one line.
pub view BandText(text: Str) {
  for i, (words, band) in split_at_bands(text) key i {
    {words}
    if band != "" { <span class="band-label">{band}</span> }
  }
}

// Each band with the words before it, and then any words that are left. A band is a day's short
// name and the next word, which includes any comma.
fn split_at_bands(text: Str) -> List<(Text, Text)> {
  var pieces = List<(Text, Text)>(), words = "", band = ""
  for i, word in text.split(' ').list() {
    if band != "" {
      pieces.push((words, "{band} {word}"))
      (words, band) = ("", "")
      continue
    }

    if i > 0 { words.add(" ") }
    if Weekday.all.any(day => day.short == word) { band = word } else { words.add(word) }
  }

  pieces.push((words, band))
  pieces
}

expect split_at_bands("Gaining Tue 17:30–21, Wed 6–9, giving up nothing")
  == [("Gaining ", "Tue 17:30–21,"), (" ", "Wed 6–9,"), (" giving up nothing", "")]
