// The hours that someone has, is offered or would like.

// Full hours include any band that's added later.
pub type Hours = full | limited(band_ids: List<Text>)

pub fn Hours.includes(self, band_id: Str) -> Bool {
  // The code that counts a band's visitors and the claims about it both rest on this.
  claim result == (self is :full or (self is :limited(ids) and any id in ids { id == band_id }))

  match self {
    :full => true
    :limited(band_ids) => band_ids.has(band_id)
  }
}

// Everyone on the list is waiting for a full membership. This says what they'd take meanwhile.
pub type Meanwhile = any_band | chosen_bands | nothing

// `band_ids` only matters with :chosen_bands.
pub data Wish { meanwhile: Meanwhile = :any_band, band_ids: List<Text> = [] }

pub fn Wish.suits(self, band_id: Str) -> Bool {
  // The rules and the code that they judge both rest on this.
  claim result
    == (@meanwhile is :any_band
      or (@meanwhile is :chosen_bands and any id in @band_ids { id == band_id }))

  match @meanwhile {
    :any_band => true
    :chosen_bands => @band_ids.has(band_id)
    :nothing => false
  }
}

// The bands that a limited member asks for, and those of their own that they'd give up in return.
pub data Request { wanted: List<Text> = [], given_up: List<Text> = [] }
