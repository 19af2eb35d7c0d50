// Someone's own offers.
import calls
import icons { Icon }
import widgets/dialog
import widgets/toasts
import ../../share/dates
import ../../src/offers { Outcome, OwnOffer }
import ./band_text { BandText }

pub view OpenOfferCard(offer: OwnOffer) {
  live decision = calls.deciding_on(offer.terms)
  live is_full = offer.terms.kind is :full
  var unticked: List<Text> = []
  live ticked = offer.choices.map(band => band.id).filter(id => not @unticked.has(id))

  fn tick(band_id: Text, is_ticked: Bool) {
    @unticked.retain(id => id != band_id)
    if not is_ticked { @unticked.push(band_id) }
  }

  fn accept() {
    await Server.offers.accept(@decision.seen, band_ids: if @is_full { none } else { @ticked })
    welcome = if offer.is_change {
      "Your hours have changed."
    } else {
      "Tervetuloa! See you on the benches."
    }

    toasts.show(welcome, kind: :success)
  }

  fn decline() {
    detail = "You keep your position on the list, but won't be offered these hours again before {dates.in_full(offer.next_turn)}."
    if await dialog.confirm("Decline {offer.title}?", detail, accept: "Yes, decline") {
      await Server.offers.decline(@decision.seen)
    }
  }

  <div class="card offer">
    <Icon name={icons.flame}/>
    <div class="stack">
      <h2>"You're offered {offer.title}"</h2>
      <p class="offer-hours"><BandText text={offer.terms.hours}/></p>
      if offer.choices.size > 1 {
        <div class="chips" role="group" aria-label="Bands to accept">
          for band in offer.choices {
            <label class="pick">
              <input
                type="checkbox"
                aria-label="Take {band.slot.label()}"
                checked={@ticked.has(band.id)}
                on.change={tick(band.id, checked)}
              />
              {band.slot.label()}
            </label>
          }
        </div>
        <p class="muted">
          "Take at least one. Any that you untick count as declined, and won't be offered to you again before {dates.in_full(offer.next_turn)}."
        </p>
      }
      if offer.is_change {
        <p class="muted">
          "Accepting even one band completes the change, and ends your request. You wouldn't be offered another change before {dates.in_full(offer.next_turn)}."
        </p>
      }
      <p class="muted">
        "We're holding it for you through {dates.with_weekday(offer.answer_by)}."
        if not @is_full {
          " Whatever you answer, you keep your position for a full membership."
        }
      </p>
      <div class="row">
        <button
          class="primary"
          aria-label="Accept {offer.title}"
          disabled={not @is_full and @ticked.is_empty()}
          on.click={await accept()}
        >
          "Accept"
        </button>
        <button aria-label="Decline {offer.title}" on.click={await decline()}>"Decline"</button>
      </div>
    </div>
  </div>
}

pub view PastOffers(offers: List<OwnOffer>) {
  <section>
    <h2>"Your earlier offers"</h2>
    <ul class="list past-offers">
      for offer in offers key offer.terms.id {
        <li>
          <div>
            <BandText text={offer.summary}/>
            if offer.taken is some(taken) {
              <small><BandText text="You took only {taken}"/></small>
            }
            <small>"Offered on {dates.in_full(offer.made)}"</small>
          </div>
          <OutcomeBadge outcome={offer.outcome}/>
        </li>
      }
    </ul>
  </section>
}

pub view OutcomeBadge(outcome: Outcome) {
  <span class="badge" class.warning={outcome is :open} class.success={outcome is :accepted}>
    {outcome.label}
  </span>
}
