// How crowded a band is, and how many more people it has room for.
import ./week { Slot }

// How many sittings go into a band's average.
pub const recent_weeks = 4

pub type Limit = Int where 1 <= it <= 999, "Enter a limit from 1 to 999."

// The average is kept as `visitors` over `sittings`, so that rounding never makes room.
pub data Crowd {
  limit: Limit,
  visitors: Size,
  sittings: Size,
  new_members: Size,
  open_offers: Size,
}

pub data BandCrowd { key id: Text, slot: Slot, crowd: Crowd }

// The brief's rule: with `more` offers on top, the average, the new members and the open offers
// come to no more than the limit. Both sides are multiplied by `sittings`.
pub spec fn Crowd.has_room_for(self, more: Int) -> Bool {
  @sittings > 0
    and @visitors + (@new_members + @open_offers + more) * @sittings <= @limit * @sittings
}

// How many more offers the band can take. One that has no average yet can't take any.
pub fn Crowd.room(self) -> Size {
  claim every more: Int {
    if more > 0 { (more <= result) == @has_room_for(more) }
  }

  if @sittings == 0 { return 0 }
  max(0, @limit - @visitors.ceil_div(@sittings) - @new_members - @open_offers)
}

// A full member may come at any time, so the band with the least room decides.
pub fn room_for_full_members(bands: [BandCrowd]) -> Size {
  bands.map(band => band.crowd.room()).min() else 0
}

pub fn Crowd.average(self) -> F64? {
  if @sittings == 0 { none } else { F64(@visitors) / F64(@sittings) }
}

// The crowd to plan for, which the charts draw.
pub fn Crowd.expected(self) -> F64 { (@average() else 0.0) + F64(@new_members + @open_offers) }

// To one decimal place, as in "12.3", or "12" if it's whole.
pub fn figure(number: F64) -> Text {
  tenths = (number * 10.0).round().to_int() else panic("a crowd is a small number")
  if tenths % 10 == 0 { "{tenths / 10}" } else { "{tenths / 10}.{tenths % 10}" }
}

expect [0.0, 12.0, 12.25, 2.0 / 3.0].map(figure) == ["0", "12", "12.3", "0.7"]

test "a part of a visitor takes a whole place" {
  crowd = Crowd { limit: 10, visitors: 24, sittings: 4, new_members: 1, open_offers: 2 }
  expect crowd.room() == 1
  expect Crowd { ..crowd, visitors: 25 }.room() == 0
  expect Crowd { ..crowd, visitors: 90 }.room() == 0
  expect Crowd { ..crowd, visitors: 0, sittings: 0 }.room() == 0
}
