// The chart of the week, with a column for each band. All the columns share one scale.
import ../../share/crowd { BandCrowd, Crowd, figure }
import ../../share/week { Weekday }

pub view WeekChart(bands: List<BandCrowd>) {
  live scale = bands.map(band => max(F64(band.crowd.limit), band.crowd.expected())).max() else 1.0

  <div class="week-chart">
    for day in Weekday.all key day {
      of_day = bands.filter(band => band.slot.day == day)
      if of_day.is_empty() { continue }
      <div class="day" style.flex-grow="{of_day.size}" style.max-width="{of_day.size * 7}rem">
        <h2>{day.label}</h2>
        <div class="day-bands">
          for band in of_day { <BandColumn band={band} scale={@scale}/> }
        </div>
      </div>
    }
  </div>
  <Legend/>
}

view BandColumn(band: BandCrowd, scale: F64) {
  live crowd = band.crowd

  <a class="band" href="/week/{band.id}" aria-label="{band.slot.label()}: {summary(@crowd)}">
    <div class="plot" class.is-full={@crowd.room() == 0}>
      <div class="capacity" style.height="{percent(F64(@crowd.limit), scale)}%"></div>
      <div class="bar offered" style.height="{percent(F64(@crowd.open_offers), scale)}%"></div>
      <div class="bar new" style.height="{percent(F64(@crowd.new_members), scale)}%"></div>
      <div class="bar average" style.height="{percent(@crowd.average() else 0.0, scale)}%"></div>
    </div>
    <span class="figures"><b>{average_text(@crowd)}</b><wbr/>"/{@crowd.limit}"</span>
    <span class="times">{band.slot.times()}</span>
    <RoomBadge crowd={@crowd}/>
  </a>
}

pub fn percent(part: F64, whole: F64) -> F64 { (part / whole * 1000.0).round() / 10.0 }
pub fn average_text(crowd: Crowd) -> Text { crowd.average().map(figure) else "?" }

fn summary(crowd: Crowd) -> Text {
  average = crowd.average() else return "no figures yet"
  "{figure(average)} on average, limit {crowd.limit}, room for {crowd.room()}"
}

pub view RoomBadge(crowd: Crowd) {
  if crowd.sittings == 0 {
    <span class="badge">"No data"</span>
  } else if crowd.room() == 0 {
    <span class="badge ember">"Full"</span>
  } else {
    <span class="badge success">"+{crowd.room()}"</span>
  }
}

pub view Legend() {
  <ul class="legend">
    <li><span class="key average"></span>"Average"</li>
    <li class="is-full"><span class="key average"></span>"Average, with no room left"</li>
    <li><span class="key new"></span>"New members"</li>
    <li><span class="key offered"></span>"Open offers"</li>
    <li><span class="key limit"></span>"Limit"</li>
    <li>"Under each bar: average/limit, hours, and room for more"</li>
  </ul>
}
