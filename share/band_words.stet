// Lists of bands in words. The page and the mail share these, so that they always agree.
import ./week { Slot }

// As in "Mon 6–9, Wed 17–21", in the order of the week, or "nothing" if there are no ids. `slot_of`
// gives none for a band that has been removed, which is left out unless they all have been.
pub fn list(
  ids: [Text],
  slot_of: fn(Str) -> Slot?,
  if_all_removed: Str = "a band that has been removed",
) -> Text {
  if ids.is_empty() { return "nothing" }
  var slots = ids.filter_map(id => slot_of(id))
  if slots.is_empty() { return if_all_removed }
  slots.sort_by(slot => slot.order())
  slots.dedup()  // A caller's round may have named a band twice.
  slots.map(slot => slot.label()).join(", ")
}

// For a list that begins a line.
pub fn capitalized(words: Str) -> Text {
  first = words.first_bytes(1)
  "{first.upper_ascii()}{words[first.size..]}"
}

test "a list has each band that's left once, in the order of the week" {
  slots = Map.of(week.Weekday.all, day => (Text(day.name), Slot { day, from: 360, until: 540 }))
  lists: List<List<Text>> = [["friday", "gone", "monday", "friday"], ["gone"], []]
  expect lists.map(ids => capitalized(list(ids, id => copy slots.get(id))))
    == ["Mon 6–9, Fri 6–9", "A band that has been removed", "Nothing"]
  expect capitalized(list(["gone"], _ => none, if_all_removed: "")) == ""
}
