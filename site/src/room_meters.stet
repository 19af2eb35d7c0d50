// The room that each band would have left if a round were sent.
import ../../share/crowd { BandCrowd, Crowd }
import ../../share/round { Proposal }
import ./week_chart { percent }

pub view RoomMeters(bands: List<BandCrowd>, proposals: List<Proposal>) {
  <aside class="card">
    <h2>"Room after this round"</h2>
    if bands.is_empty() {
      <p>"First " <a href="/week">"divide the week into bands"</a> "."</p>
    }
    <ul class="meters">
      for band in bands {
        <Meter band={band} added={round.added_to(band.id, proposals)}/>
      }
    </ul>
  </aside>
}

// The whole width is the band's limit, and the round is drawn along with the open offers.
view Meter(band: BandCrowd, added: Size) {
  live after = Crowd { ..band.crowd, open_offers: band.crowd.open_offers + added }
  live limit = F64(@after.limit)
  live left = band.crowd.room() - added

  <li class.is-full={band.crowd.room() == 0}>
    <span>{band.slot.label()}</span>
    <span class="meter">
      <span class="average" style.width="{percent(@after.average() else 0.0, @limit)}%"></span>
      <span class="new" style.width="{percent(F64(@after.new_members), @limit)}%"></span>
      <span class="offered" style.width="{percent(F64(@after.open_offers), @limit)}%"></span>
    </span>
    <b class.danger={@left < 0} class.muted={@left == 0}>
      if @after.sittings == 0 {
        "No data"
      } else if @left < 0 {
        "{-@left} over"
      } else if @left == 0 {
        "Full"
      } else {
        "{@left} left"
      }
    </b>
  </li>
}
