// One person in a round that's being put together, and the hours that are ticked for them.
import ../../share/band_words
import ../../share/crowd { BandCrowd }
import ../../share/dates
import ../../share/hours { Hours }
import ../../share/round { Applicant, Proposal }
import ./band_text { BandText }

pub view ApplicantRow(
  position: Int,
  person: Applicant,
  bands: List<BandCrowd>,
  proposals: List<Proposal>,
  on.change: List<Proposal>,
) {
  live chosen = proposals.first_where(it => it.person_id == person.id)?.hours
  live ticked_ids: List<Text> = if @chosen is some(:limited(ids)) { ids } else { [] }
  live is_full = @chosen is some(:full)

  fn choose(new_hours: Hours?) {
    var changed = proposals.filter(it => it.person_id != person.id)
    if new_hours is some(given) {
      changed.push(Proposal { person_id: person.id, hours: given })
    }

    on.change(changed)
  }

  fn tick_full(is_ticked: Bool) {
    choose(if is_ticked { :full } else { none })
  }

  fn tick(band_id: Text, is_ticked: Bool) {
    var ids = @ticked_ids.filter(id => id != band_id)
    if is_ticked { ids.push(band_id) }
    choose(if ids.is_empty() { none } else { :limited(ids) })
  }

  <li class.is-chosen={@chosen is not none}>
    <details name="applicants">
      <summary aria-label="Hours for {person.name}">
        <span class="position">{position}</span>
        <span class="who">
          <b>{person.name}</b><small>"Since {dates.in_full(person.since)}"</small>
          if person.hours is some(:limited(own_ids)) and person.request is some(request) {
            <span class="asking">
              <RequestLine label="Has" ids={own_ids} bands={bands}/>
              <RequestLine label="Wants" ids={request.wanted} bands={bands}/>
              <RequestLine label="Would give up" ids={request.given_up} bands={bands}/>
            </span>
          }
        </span>
        <span class="chosen"><ChosenHours chosen={@chosen} bands={bands}/></span>
      </summary>
      <div class="chips">
        if @is_full or (person.can_take_full and crowd.room_for_full_members(bands) > 0) {
          <Tick
            label="Full membership"
            name={person.name}
            is_ticked={@is_full}
            on.change={tick_full(value)}
          />
        }
        for band in bands {
          is_ticked = @ticked_ids.has(band.id)
          if is_ticked or (person.band_ids.has(band.id) and band.crowd.room() > 0) {
            <Tick
              label={band.slot.label()}
              name={person.name}
              is_ticked={is_ticked}
              on.change={tick(band.id, value)}
            />
          }
        }
      </div>
    </details>
  </li>
}

view RequestLine(label: Str, ids: List<Text>, bands: List<BandCrowd>) {
  live words = band_words.list(ids, id => bands.first_where(it => it.id == id)?.slot)

  <small><BandText text="{label} {@words}"/></small>
}

view ChosenHours(chosen: Hours?, bands: List<BandCrowd>) {
  match chosen {
    none => <span class="muted">"No offer"</span>
    some(:full) => <span class="badge primary">"Full membership"</span>
    some(:limited(ids)) => for band in bands if ids.has(band.id) {
      <span class="badge warning">{band.slot.label()}</span>
    }
  }
}

view Tick(label: Str, name: Str, is_ticked: Bool, on.change: Bool) {
  <label class="pick">
    <input
      type="checkbox"
      aria-label="{label} for {name}"
      checked={is_ticked}
      on.change={on.change(checked)}
    />
    {label}
  </label>
}
