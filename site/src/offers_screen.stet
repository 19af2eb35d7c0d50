// The secretary's record of every offer.
import icons { Icon }
import extra/data_table { DataTable }
import widgets/dialog
import widgets/toasts
import ../../share/dates
import ../../src/rounds
import ../../src/sent_offers { SentOffer }
import ./band_text { BandText }
import ./layout { Heading, Shell }
import ./offer_cards { OutcomeBadge }

const columns: List<data_table.Column> = [
  data_table.column("name", "Name"),
  data_table.column("hours", "Hours", also_shows: ["taken"]),
  data_table.column("made", "Offered"),
  data_table.column("answer_by", "Answer by"),
  data_table.column("outcome", "Outcome", filter: true),
  data_table.actions_column("Changes", width: 130),
]

view OffersScreen() at "/offers" in Shell {
  live sent = await Server.rounds.history()
  live table = data_table.table(@sent, offer => offer.id, columns)
  live open_count = @sent.count(offer => offer.outcome is :open)

  <Heading
    title="Offers"
    about="{@open_count.with_noun("offer is", "offers are")} waiting for an answer."
  >
    <a class="button primary" href="/offers/new"><Icon name={icons.plus}/>"New round"</a>
  </Heading>
  <DataTable table={@table} label="Offers" empty="No offers have been made yet.">
    view cell(offer, field) {
      match field {
        "hours" => <div class="offer-terms">
          <BandText text={offer.hours}/>
          if offer.taken is some(taken) { <small><BandText text="Took only {taken}"/></small> }
        </div>
        "made" => "{dates.in_full(offer.made)}"
        "answer_by" => "{dates.in_full(offer.answer_by)}"
        "outcome" => <OutcomeBadge outcome={offer.outcome}/>
        "actions" => <div class="offer-changes">
          match offer.extra_week {
            :possible => <AnotherWeekButton offer={offer}/>
            :given => <small class="muted">"Given another week"</small>
            :too_late => <small class="muted">"Too late for another week"</small>
            :not_needed => {}
          }
          if offer.outcome is :open { <WithdrawButton offer={offer}/> }
        </div>
        else => "{@table.cell_text(offer, field)}"
      }
    }
  </DataTable>
}

view AnotherWeekButton(offer: SentOffer) {
  fn give_week() {
    (name, last_day) = (copy offer.name, dates.in_full(offer.extended_last_day))
    detail = "The offer will be open through {last_day}, and they'll be mailed that. This can only be done once."
    if await dialog.confirm("Give {name} another week?", detail, accept: "Give another week") {
      await Server.rounds.extend(offer.id)
      toasts.show("{name} can now answer through {last_day}.", kind: :success)
    }
  }

  <button
    class="ghost small"
    aria-label="Another week for {offer.name}"
    on.click={await give_week()}
  >
    "Another week"
  </button>
}

view WithdrawButton(offer: SentOffer) {
  fn withdraw() {
    question = "Withdraw the offer to {offer.name}?"
    detail = "They keep their position, and their turn for these hours."
    if await dialog.confirm(question, detail, accept: "Withdraw it", is_destructive: true) {
      await Server.rounds.withdraw(offer.id)
    }
  }

  <button
    class="ghost small"
    aria-label="Withdraw the offer to {offer.name}"
    on.click={await withdraw()}
  >
    "Withdraw"
  </button>
}
