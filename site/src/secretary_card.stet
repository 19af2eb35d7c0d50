// Tells the secretary what there is to do next.
import ../../share/round { Desk }
import ../../src/rounds

// In the order that a new club meets them.
table Step    | advice: Str                                        | button: Str                               | address: Href {
  add_bands   | "Begin by dividing the week into bands, each with a crowd limit." | "Go to the week"           | "/week"
  count_heads | "Some bands have no attendance figures, so they can't be offered yet." | "Enter head counts"   | "/week/counts"
  fill_list   | "Nobody is waiting. If the club has a paper list, enter it with its dates." | "Go to the list" | "/waiting"
  make_offers | "There's room that people on the list could take." | "Plan a round"                            | "/offers/new"
  wait        | "There's no room that anyone on the list could take just now." | "See the offers"              | "/offers"
}

fn next_step(desk: Desk) -> Step {
  if desk.bands.is_empty() { return :add_bands }
  if desk.line.any(person => desk.has_something_for(person)) { return :make_offers }
  if desk.bands.any(band => band.crowd.sittings == 0) { return :count_heads }
  if desk.line.is_empty() { :fill_list } else { :wait }
}

pub view SecretaryCard() {
  live desk = Server.rounds.desk()

  if @desk is some(desk) {
    step = next_step(desk)
    <div class="card next-step">
      <hgroup><h2>"The secretary's desk"</h2><p>{step.advice}</p></hgroup>
      <a class="button" class.primary={step is not :wait} href={step.address}>{step.button}</a>
    </div>
  }
}
