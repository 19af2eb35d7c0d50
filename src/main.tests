// Scenes run the real main on a simulated network, disk and clock.
import calls { Edit, Seen }
import test_tabs { css }
import server/scenarios { TestClient, wait }
import ../share/hours { Hours, Request }
import ../share/round { Proposal }
import ./club { Club, small_club }
import ./helpers {
  ask_for, hand_back, joined, newest_id, position_of, request_of, row_for, signed_in,
}
import ./offers
import ./own_hours
import ./rounds
import ./waiting
import ./attendance
import ./register

// Starts the server and runs a scene. Put any settings that the server needs here, as in "LIMIT=5".
pub fn play(scene: fn()) {
  settings: [Str] = [
    "ADMIN_EMAIL=admin@example.com",
    "ADMIN_PASSWORD=a-password",
    "SMTP={scenarios.mail_relay_address("smtp")}",
    "MAIL_FROM=app@example.com",
    "SITE_URL=https://app.example",
  ]

  scenarios.run(main, settings: settings, scene)
}

test "each link in the header opens its screen, and only the secretary has them all"
    with scenarios, test_tabs {
  play(() => {
    tab = signed_in("admin").open_tab("/account")
    for (link, heading) in [
      ("The week", "The week"), ("Offers", "Offers"), ("Waiting", "Waiting list"),
      ("Members", "Members"), ("Home", "Hei, Admin"),
    ] {
      tab.click(link)
      expect tab.texts(css("h1")) == [heading] and tab.texts(css("header [aria-current]")) == [link]
    }

    expect joined("ann").open_tab("/").texts(css("header nav a")) == ["Home", "The week"]
  })
}

test "the secretary's header fits in a narrow window, and no two parts of it touch"
    with scenarios, test_tabs {
  set_time_limit(2m)
  play(() => {
    tab = signed_in("admin").open_tab("/members")
    for width in [769, 800, 860, 900, 960, 961, 1280] {
      tab.resize(width, 800)
      header = tab.bounding_box(css(".shell > header"))
      boxes = tab.bounding_boxes(css(".shell > header a, .shell > header button"))
      expect boxes.size == 8
        and boxes.all(box => box.y >= 0.0 and box.y + box.height <= header.height)
      for i in 1..boxes.size { expect boxes[i - 1].x + boxes[i - 1].width < boxes[i].x }
      expect not tab.overflows_horizontally(css("html, .shell > header, .shell > header > *"))
    }
  })
}

// ## A season
// Things happen in any order, and the server is compared with a ledger that's kept by hand.

type Who = ann | bo | cy
type Package = monday | tuesday | both | full

type Step =
  | offer(Package)
  | offer_two(Package, Package)
  | accept(Who)
  | accept_tuesday_alone(Who)
  | decline(Who)
  | withdraw(Who)
  | give_weeks(Who)
  | rejoin(Who)
  | resign(Who)
  | ask(Who, is_giving_up: Bool)
  | cancel(Who)
  | give_back(Who, is_monday: Bool)
  | pass_ten_days

// An open offer or a new member, which takes a place in its bands through `last_day`. Only a
// change has `gives_up`, and only an offer has `id` and `made`.
data Hold {
  who: Who,
  package: Package,
  is_offer: Bool,
  last_day: Int,
  gives_up: List<Package>? = none,
  id: Text = "",
  made: Int = 0,
}

data Ledger {
  day: Int = 0,
  line: List<Who> = [:ann, :bo, :cy],
  members: Map<Who, List<Package>> = Map(),
  // what each would give up for the band they don't have
  requests: Map<Who, List<Package>> = Map(),
  holds: List<Hold> = [],
  turned_down: List<Hold> = [],  // the offers that were declined, or that lapsed
  lapsed: List<Hold> = [],  // those that lapsed, apart from changes to a membership that has ended
  accepted: List<Hold> = [],
}

// What Monday and Tuesday have left of the two places and the one that they began with.
fn Ledger.room(self) -> List<Int> {
  [
    2 - @holds.count(it => it.package is not :tuesday),
    1 - @holds.count(it => it.package is not :monday),
  ]
}

// Whether they could be offered a full membership, or else the one band.
fn Ledger.could_take(self, who: Who, part: Package) -> Bool {
  open = @holds.filter(it => it.who == who and it.is_offer)
  recent = @turned_down.filter(it => it.who == who and @day < it.made + 56)
  if part is :full { return not (open + recent).any(it => it.package is :full) }
  if @members.get(who) is some(own) {
    has_just_changed = @changes(who).any(it => @day < it.made + 56)
    if own.has(part) or not @requests.has(who) or has_just_changed { return false }
  }

  open.is_empty() and not recent.any(it => parts(it.package).has(part))
}

fn Ledger.changes(self, who: Who) -> List<Hold> {
  @accepted.filter(it => it.who == who and it.gives_up is not none)
}

fn parts(package: Package) -> List<Package> {
  if package is :both { [:monday, :tuesday] } else { [package] }
}

fn Ledger.allows(self, round: [(Who, Package)]) -> Bool {
  for (who, package) in round {
    if not parts(package).all(part => @could_take(who, part)) { return false }
  }

  @is_fair(round)
}

// Whether it passes nobody over but those who `had_turn`, and fits the limits.
fn Ledger.is_fair(self, round: [(Who, Package)], had_turn: [Who] = []) -> Bool {
  for (who, package) in round {
    for ahead in @line[..@line.find(who) else never] {
      if package is not :full and had_turn.has(ahead) { continue }
      is_served = round.any(it => it.0 == ahead and (it.1 is :full or package is not :full))
      if not is_served and parts(package).any(part => @could_take(ahead, part)) { return false }
    }
  }

  [monday, tuesday] = @room() else never
  round.count(it => it.1 is not :tuesday) <= monday
    and round.count(it => it.1 is not :monday) <= tuesday
}

fn Ledger.may_reopen(self, offer: Hold) -> Bool {
  if offer.last_day != offer.made + 14 or @day > offer.made + 21 { return false }
  if not @line.has(offer.who) { return false }

  // The ledger keeps no offer that was withdrawn.
  offers = @holds.filter(it => it.is_offer) + @turned_down + @accepted
  had_turn = offers.filter(it => it.made == offer.made).map(it => it.who)
  if not @is_fair([(offer.who, offer.package)], had_turn: had_turn) { return false }
  open = @holds.filter(it => it.who == offer.who and it.is_offer)
  if offer.package is :full { return not open.any(it => it.package is :full) }
  if offer.gives_up is none { return open.is_empty() and not @members.has(offer.who) }
  open.is_empty() and not @changes(offer.who).any(it => it.made >= offer.made)
}

test "whatever happens, just the fair rounds are sent, and no answer costs a position" (
  steps: [Step; 24],
) with scenarios {
  set_time_limit(5m)
  play_season(steps)
}

// Random seasons seldom get as far as a change.
test "whatever happens to members who have asked, they have just the hours that they accepted" (
  steps: [Step; 24],
) with scenarios {
  set_time_limit(5m)
  opening: List<Step> = [
    :offer(:monday),
    :accept(:ann),
    :accept(:bo),
    :ask(:ann, is_giving_up: true),
    :ask(:bo, is_giving_up: false),
    :offer(:tuesday),
  ]
  play_season(opening + steps.map(step => step))
}

// Nor do they often ask for another week just after an offer has lapsed.
test "whatever follows a lapse, just the offers that are still fair are opened again" (
  packages: (Package, Package),
  steps: [Step; 5],
) with scenarios {
  set_time_limit(5m)
  opening: List<Step> = [:offer(packages.0), :offer(packages.1), :pass_ten_days, :pass_ten_days]
  ending: List<Step> = [:give_weeks(:cy), :give_weeks(:bo), :give_weeks(:ann), :accept(:bo)]
  play_season(opening + steps.map(step => step) + ending)
}

// Random seasons are seldom long enough for this.
test "hours that were declined or left to lapse come round again" with scenarios {
  package = each(Package.monday, Package.full)
  var steps: List<Step> = [:offer(package), :decline(:ann), :offer(package)]
  for _ in 0..7 { steps.extend([:pass_ten_days, :offer(package)]) }
  play_season(steps)
}

fn play_season(steps: [Step]) {
  play(() => {
    var club = small_club(), ledger = Ledger {}
    for step in steps {
      take_step(edit club, edit ledger, step)
      expect club.room() == ledger.room()  // The club's is never below 0, so nor is the ledger's.
      for who in Who.all {
        expect position_of(client(club, who)) == ledger.line.find(who).map(index => index + 1)
        check_hours(club, ledger, who)
      }
    }
  })
}

fn check_hours(club: Club, ledger: Ledger, who: Who) {
  shown = client(club, who).send(Server.own_hours.mine())
  own = (ledger.members.get(who) else []).filter(part => part is not :full)
  expect (shown?.bands.map(band => band.id) else []) == ids_of(club, own)
  expect shown?.request == ledger.requests.get(who).map(given_up => Request {
    wanted: ids_of(club, others(own)),
    given_up: ids_of(club, given_up),
  })
}

fn ids_of(club: Club, bands: [Package]) -> List<Text> {
  parts(:both)
    .filter(part => bands.has(part))
    .map(part => if part is :monday { copy club.mon } else { copy club.tue })
}

fn others(bands: [Package]) -> List<Package> { parts(:both).filter(part => not bands.has(part)) }

fn client(club: Club, who: Who) -> TestClient { [club.ann, club.bo, club.cy][Int(who)] }

fn take_step(edit club: Club, edit ledger: Ledger, step: Step) {
  match step {
    :offer(package) => for who in copy ledger.line {
      send_round(club, edit ledger, [(who, package)])
    }
    :offer_two(first, second) => if ledger.line is [a, b, ..] {
      send_round(club, edit ledger, [(a, first), (b, second)])
    }
    :accept(who) => accept(club, edit ledger, who, is_choosy: false)
    :accept_tuesday_alone(who) => accept(club, edit ledger, who, is_choosy: true)
    :decline(who) => decline(club, edit ledger, who)
    :withdraw(who) => withdraw(club, edit ledger, who)
    :give_weeks(who) => give_weeks(club, edit ledger, who)
    :rejoin(who) => rejoin(club, edit ledger, who)
    :resign(who) => resign(club, edit ledger, who)
    :ask(who, is_giving_up) => ask(club, edit ledger, who, is_giving_up)
    :cancel(who) => if request_of(client(club, who)) is some(request) {
      client(club, who).send(Server.own_hours.cancel(Seen.of(request)))
      _ = ledger.requests.swap_remove(who)
    }
    :give_back(who, is_monday) =>
      give_back(club, edit ledger, who, if is_monday { :monday } else { :tuesday })
    :pass_ten_days => pass_ten_days(edit club, edit ledger)
  }
}

fn send_round(club: Club, edit ledger: Ledger, round: [(Who, Package)]) {
  proposals = round.map(((who, package)) => Proposal {
    person_id: row_for(club.secretary, who.name).id,
    hours: hours_in(club, package),
  })

  status = club.secretary.post_call(Server.rounds.send(proposals)).status()
  expect status == if ledger.allows(round) { 200 } else { 400 }
  if status == 400 { return }
  for (who, package) in round {
    gives_up = if package is :full { none } else { copy ledger.requests.get(who) }
    (id, made) = (newest_id(client(club, who)), ledger.day)
    ledger.holds.push(Hold {
      who,
      package,
      is_offer: true,
      last_day: made + 14,
      gives_up,
      id,
      made,
    })
  }
}

fn hours_in(club: Club, package: Package) -> Hours {
  match package {
    :monday => :limited([club.mon])
    :tuesday => :limited([club.tue])
    :both => :limited([club.mon, club.tue])
    :full => :full
  }
}

// Takes their newest open offer out of the ledger, if they have one, and finds it on the server.
fn close_offer(club: Club, edit ledger: Ledger, who: Who) -> (Hold, offers.Terms)? {
  offer = client(club, who).send(Server.offers.mine()).first_where(it => it.outcome is :open)
  expect (offer is none) == not ledger.holds.any(it => it.who == who and it.is_offer)
  index = ledger.holds.find_where(it => it.id == offer?.terms.id)
  expect (offer is none) == (index is none)
  (ledger.holds.remove(try index), (try offer).terms)
}

fn decline(club: Club, edit ledger: Ledger, who: Who) {
  (offer, terms) = close_offer(club, edit ledger, who) else return
  client(club, who).send(Server.offers.decline(Seen.of(terms)))
  ledger.turned_down.push(offer)
}

// Someone who is choosy leaves out Monday, if they're offered both bands.
fn accept(club: Club, edit ledger: Ledger, who: Who, is_choosy: Bool) {
  (offer, terms) = close_offer(club, edit ledger, who) else return
  is_partial = is_choosy and offer.package is :both
  band_ids = if is_partial { some(ids_of(club, [:tuesday])) } else { none }
  client(club, who).send(Server.offers.accept(Seen.of(terms), band_ids: band_ids))
  if is_partial { ledger.turned_down.push(Hold { ..offer, package: :monday }) }
  if offer.gives_up is some(given_up) { ledger.take_away(who, given_up) }
  ledger.accepted.push(offer)
  if offer.package is :full {
    ledger.holds.retain(hold => hold.who != who)
    ledger.line.retain(other => other != who)
    ledger.members[who] = []
  }

  _ = ledger.requests.swap_remove(who)
  for package in parts(if is_partial { :tuesday } else { offer.package }) {
    ledger.members.get_or_insert(who, []).push(package)
    ledger.holds.push(Hold { who, package, is_offer: false, last_day: ledger.day + 28 })
  }
}

fn withdraw(club: Club, edit ledger: Ledger, who: Who) {
  (_, terms) = close_offer(club, edit ledger, who) else return
  club.secretary.send(Server.rounds.withdraw(terms.id))
}

// Tries every offer that they've ever had.
fn give_weeks(club: Club, edit ledger: Ledger, who: Who) {
  for offer in client(club, who).send(Server.offers.mine()) {
    id = offer.terms.id
    due = ledger.holds.first_where(it => it.id == id and it.last_day == it.made + 14)
      else ledger.lapsed.first_where(it => it.id == id and ledger.may_reopen(it))
    status = club.secretary.post_call(Server.rounds.extend(id)).status()
    expect status == if due is none { 400 } else { 200 }
    hold = copy due else continue
    ledger.holds.retain(it => it.id != id)
    ledger.lapsed.retain(it => it.id != id)
    ledger.turned_down.retain(it => it.id != id)
    ledger.holds.push(Hold { ..hold, last_day: hold.made + 21 })
  }
}

// A full member then joins the list again, and a limited one is still on it.
fn resign(club: Club, edit ledger: Ledger, who: Who) {
  person = client(club, who)
  membership = person.send(Server.register.mine())
  expect (membership is not none) == ledger.members.has(who)
  person.send(Server.register.resign(Seen.of(membership else return)))
  person.send(Server.waiting.join())
  _ = ledger.members.swap_remove(who)
  _ = ledger.requests.swap_remove(who)
  ledger.holds.retain(hold => hold.who != who or (hold.is_offer and hold.gives_up is none))
  ledger.lapsed.retain(hold => hold.who != who or hold.gives_up is none)
  if not ledger.line.has(who) { ledger.line.push(who) }
}

fn rejoin(club: Club, edit ledger: Ledger, who: Who) {
  if not ledger.line.has(who) { return }
  client(club, who).send(Server.waiting.leave())
  client(club, who).send(Server.waiting.join())
  ledger.holds.retain(hold => hold.who != who or not hold.is_offer)
  _ = ledger.requests.swap_remove(who)
  ledger.line = ledger.line.filter(other => other != who) + [who]
}

fn ask(club: Club, edit ledger: Ledger, who: Who, is_giving_up: Bool) {
  own = copy ledger.members.get(who) else []
  given_up = own.filter(_ => is_giving_up)
  reply = ask_for(client(club, who), ids_of(club, others(own)), given_up: ids_of(club, given_up))
  expect (reply == "asked") == (own is [:monday | :tuesday])
  if reply == "asked" { ledger.requests[who] = given_up }
}

fn give_back(club: Club, edit ledger: Ledger, who: Who, part: Package) {
  reply = hand_back(client(club, who), ids_of(club, [part])[0])
  expect (reply == "given back") == (ledger.members.get(who)?.size == 2)
  if reply == "given back" { ledger.take_away(who, [part]) }
}

fn Ledger.take_away(edit self, who: Who, bands: [Package]) {
  @members.get_or_insert(who, []).retain(part => not bands.has(part))
  @holds.retain(hold => hold.who != who or hold.is_offer or not bands.has(hold.package))
}

// Everyone then signs in again, since a session doesn't last all season. The secretary counts the
// same crowds as before, so that the averages stay as they were.
fn pass_ten_days(edit club: Club, edit ledger: Ledger) {
  wait(240h)
  ledger.day += 10
  today = ledger.day
  lapsed = ledger.holds.filter(hold => hold.is_offer and hold.last_day < today)
  ledger.turned_down += lapsed
  ledger.lapsed += lapsed
  ledger.holds.retain(hold => hold.last_day >= today)
  club.secretary = signed_in("admin")
  (club.ann, club.bo, club.cy) = (signed_in("ann"), signed_in("bo"), signed_in("cy"))
  for row in club.secretary.send(Server.attendance.count_sheet()) {
    heads = if row.id == club.mon { 8 } else { 9 }
    latest = row.sittings.last() else never
    _ = club.secretary.send(
      Server.attendance.set_head_count(row.id, latest.date, Edit.of(none, heads))
    )
  }
}
