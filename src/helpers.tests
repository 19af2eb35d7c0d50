// The helpers that more than one file of scenes uses. club.tests has the clubs to start from, and
// main.tests has `play`, which starts the server.
//
// `Server.FILE.NAME(…)` makes the call that the page would. A client's `send` sends it and returns
// the result, or fails as it would on the page. `post_call` returns the whole reply.
import calls { Edit, Seen }
import test_tabs { BrowserTab, css }
import time { Date, TimeOfDay }
import server/scenarios {
  Checkpoint, Reply, TestClient, anonymous, as_user, becomes_true, checkpoint, last_as_reply,
  move_clock, wait,
}
import ../share/crowd { Crowd, Limit }
import ../share/hours { Request }
import ../share/week { Weekday }
import ./account
import ./attendance { HeadCount }
import ./bands { ListedBand }
import ./offers { Outcome }
import ./own_hours { OwnBand }
import ./people
import ./register
import ./reset
import ./roles { Role }
import ./rounds
import ./visits
import ./waiting
import ./waiting_list { Entry, Row }

with scenarios, test_tabs

// ## Accounts

// Returns someone who has made an account.
pub fn joined(name: Str) -> TestClient {
  since = checkpoint()
  _ = post_join(name, none)
  as_user(name).with_login(post_join(name, mailed_code(name, since)))
}

pub fn post_join(name: Str, code: Text?) -> Reply {
  anonymous().post_call(Server.account.join(name, "{name}@example.com", "a-password", code))
}

// Returns the code in the newest mail to them, which starts with that or with a link that ends in
// it.
pub fn mailed_code(name: Str, since: Checkpoint) -> Text {
  to_them: Text = "MAIL {name.lower_ascii()}@example.com"
  expect becomes_true(20s, () => not since.outgoing_calls(to_them).is_empty())
  line = copy last_as_reply(since.outgoing_calls(to_them)).body.lines()[0]
  Text(line.cut('#').1 else line)
}

// The settings in `play` add an admin, who is `signed_in("admin")`.
pub fn signed_in(name: Str) -> TestClient {
  signing_in = Server.account.sign_in("{name}@example.com", "a-password")
  as_user(name).with_login(anonymous().post_call(signing_in))
}

pub fn sign_in_by_form(tab: BrowserTab, name: Str, password: Str) {
  tab.type("Email", "{name}@example.com")
  tab.type("Password", password)
  tab.click("Sign in")
}

// Returns someone whom the admin has invited, and their account's id.
pub fn invited(name: Str, role: Role = :swimmer) -> (TestClient, Text) {
  (admin, since) = (signed_in("admin"), checkpoint())
  admin.send(Server.people.invite(name, "{name}@example.com", role))
  anonymous().send(Server.reset.set_password(mailed_code(name, since), "a-password"))
  (signed_in(name), id_of(admin, name))
}

pub fn id_of(staff: TestClient, name: Str) -> Text {
  everyone = staff.send(Server.people.list())
  copy (everyone.first_where(it => it.email == "{name}@example.com") else panic("not listed")).id
}

// ## The list and the register

// Returns someone who has made an account and joined the list.
pub fn applicant(name: Str) -> TestClient {
  person = joined(name)
  person.send(Server.waiting.join())
  person
}

pub fn position_of(person: TestClient) -> Int? {
  person.send(Server.waiting.standing()).place?.position
}

pub fn row_for(secretary: TestClient, name: Str) -> Row {
  rows = secretary.send(Server.waiting_list.everyone()).rows
  rows.first_where(row => row.name == name) else panic("they aren't on the list")
}

pub fn take_off(secretary: TestClient, name: Str) {
  row = row_for(secretary, name)
  secretary.send(Server.waiting_list.remove(Seen.of(Entry { id: row.id, since: row.since })))
}

// Returns someone who has been a full member for years.
pub fn old_member(secretary: TestClient, name: Str) -> TestClient {
  person = joined(name)
  secretary.send(Server.register.add(name, "{name}@example.com", date("2019-10-05")))
  person
}

pub fn hours_of(person: TestClient) -> Text? { person.send(Server.register.mine())?.hours }

pub fn resign(person: TestClient) {
  person.send(Server.register.resign(Seen.of(person.send(Server.register.mine()) else never)))
}

pub fn end_membership(secretary: TestClient, name: Str) {
  row = secretary.send(Server.register.everyone()).first_where(it => it.name == name) else never
  secretary.send(Server.register.remove(Seen.of(row)))
}

// ## Bands

// Returns the new band's id.
pub fn add_band(
  secretary: TestClient,
  day: Weekday,
  from: Int,
  until: Int,
  limit: Limit = 10,
) -> Text {
  secretary.send(Server.bands.add([day], at_hour(from), at_hour(until), limit))
  secretary.send(Server.bands.list()).map(band => band.id).max() else never
}

// The same, for a band that has been there for two weeks, so that the past week's visits count.
pub fn add_older_band(
  secretary: TestClient,
  day: Weekday,
  from: Int,
  until: Int,
  limit: Limit = 10,
) -> Text {
  move_clock(-24h * 14)
  id = add_band(secretary, day, from, until, limit)
  move_clock(24h * 14)
  id
}

pub fn seen_band(reader: TestClient, id: Str) -> Seen<ListedBand> {
  Seen.of(reader.send(Server.bands.list()).first_where(it => it.id == id) else never)
}

// Returns "saved", or why the change was refused.
pub fn change_band(
  secretary: TestClient,
  id: Str,
  from: Int,
  until: Int,
  limit: Limit = 10,
) -> Text {
  band = seen_band(secretary, id).value
  saved = bands.Terms {
    from: week.time_at(band.slot.from),
    until: week.time_at(band.slot.until),
    limit: band.limit,
  }

  change = Edit.of(saved, bands.Terms { from: at_hour(from), until: at_hour(until), limit })
  _ = secretary.send(Server.bands.update(id, change)) catch refusal { return refusal.message }
  "saved"
}

pub fn remove_band(secretary: TestClient, id: Str) {
  secretary.send(Server.bands.remove(seen_band(secretary, id)))
}

// ## Attendance

pub fn count_heads(secretary: TestClient, band_id: Str, day: Str, heads: HeadCount) {
  _ = secretary.send(Server.attendance.set_head_count(band_id, date(day), Edit.of(none, heads)))
}

// Has that many members log a sitting, and returns them.
pub fn log_visits(secretary: TestClient, band_id: Str, day: Str, count: Size) -> List<TestClient> {
  members = List.filled_by(count, i => old_member(secretary, "member{i}"))
  for member in members { member.send(Server.visits.log(date(day), band_id, true)) }
  members
}

pub fn crowd_in(reader: TestClient, band_id: Str) -> Crowd {
  found = reader.send(Server.attendance.week()).first_where(band => band.id == band_id)
  found?.crowd else panic("there's no such band")
}

pub fn average_and_room(reader: TestClient, band_id: Str) -> (F64?, Int) {
  found = crowd_in(reader, band_id)
  (found.average(), found.room())
}

// ## Offers

pub fn newest_offer(person: TestClient) -> Seen<offers.Terms> {
  Seen.of(person.send(Server.offers.mine())[0].terms)
}

pub fn newest_id(person: TestClient) -> Text { newest_offer(person).value.id }

pub fn outcomes(person: TestClient) -> List<Outcome> {
  person.send(Server.offers.mine()).map(offer => offer.outcome)
}

// The secretary withdraws that person's newest offer.
pub fn withdraw_offer(secretary: TestClient, person: TestClient) {
  secretary.send(Server.rounds.withdraw(newest_id(person)))
}

// Returns "given", or why the week was refused. A refusal has to change and mail nothing.
pub fn give_week(secretary: TestClient, offer_id: Text) -> Text {
  wait(1m)
  (since, listed) = (checkpoint(), secretary.send(Server.rounds.history()))
  secretary.send(Server.rounds.extend(offer_id)) catch refusal {
    wait(1m)
    expect since.outgoing_calls("MAIL").is_empty()
    expect secretary.send(Server.rounds.history()) == listed
    return refusal.message
  }

  "given"
}

// ## A limited member's own hours

pub fn request_of(person: TestClient) -> Request? { person.send(Server.own_hours.mine())?.request }

// Returns "asked", or why it was refused.
pub fn ask_for(
  person: TestClient,
  take wanted: List<Text>,
  take given_up: List<Text> = [],
) -> Text {
  change = Edit.of(request_of(person) else Request {}, Request { wanted, given_up })
  _ = person.send(Server.own_hours.ask(change)) catch refusal { return refusal.message }
  "asked"
}

pub fn seen_own_band(person: TestClient, id: Str) -> Seen<OwnBand> {
  Seen.of(OwnBand { id, slot: seen_band(person, id).value.slot })
}

// Returns "given back", or why it was refused.
pub fn hand_back(person: TestClient, id: Str) -> Text {
  call = Server.own_hours.give_back(seen_own_band(person, id))
  person.send(call) catch refusal { return refusal.message }
  "given back"
}

// ## Mail

// Lets the mail that's on its way go out first.
pub fn after_mail() -> Checkpoint {
  wait(1m)
  checkpoint()
}

pub fn letters_to(name: Str, since: Checkpoint) -> List<Text> {
  since.outgoing_calls("MAIL {name}@example.com").map(call => call.body)
}

// The one letter that anyone gets, which has to be to them.
pub fn only_letter(name: Str, since: Checkpoint) -> Text {
  wait(30m)
  letters = letters_to(name, since)
  expect letters.size == 1 and since.outgoing_calls("MAIL").size == 1
  letters[0]
}

// ## Dates and times

pub fn date(text: Str) -> Date { Date.parse(text) else never }

pub fn at_hour(hour: Int) -> TimeOfDay { TimeOfDay.of(hour, 0, 0) else never }

// ## The page

// The text in each row of a table's column, where the first column is 1.
pub fn column(tab: BrowserTab, number: Int) -> List<Text> {
  tab.texts(css("tbody tr > :nth-child({number})"))
}

// The height of one part of a band's column.
pub fn height(tab: BrowserTab, band_id: Str, part: Str) -> Text {
  style = tab.attribute(css("[href='/week/{band_id}'] .{part}"), "style") else ""
  style.replace("height:", "").replace(";", "").trim()
}
