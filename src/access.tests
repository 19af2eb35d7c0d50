import calls { Edit, Seen }
import server/access_test { Customer }
import server/scenarios { TestClient, anonymous }
import server/two_worlds
import ../share/hours { Request, Wish }
import ../share/round { Proposal }
import ../share/week { Slot }
import ./attendance
import ./bands
import ./club { april_club, small_club }
import ./helpers {
  add_band, add_older_band, applicant, ask_for, at_hour, count_heads, date, hand_back, invited,
  joined, newest_offer, old_member, row_for, signed_in,
}
import ./main { play }
import ./offers
import ./own_hours { OwnBand }
import ./people
import ./rounds
import ./visits
import ./waiting
import ./waiting_list
import ./reset

with scenarios

// This fails if a user can see or change what's another's, or use what's only for the secretary. It
// finds each export by itself, so what everyone may use has to be listed here.
test "each route keeps users apart" {
  set_time_limit(10m)
  access_test.run(play, set_up_users, [
    :shared("/_calls/account/join"),
    :shared("/_calls/reset/*"),
    :shared("/_calls/attendance/history"),
    :shared("/_calls/attendance/quietest"),
    :shared("/_calls/attendance/week"),
    :shared("/_calls/bands/list"),
    :shared_reply("/_calls/waiting/standing"),       // It counts everyone on the list.
    :shared_input("/_calls/visits/log", "band_id"),  // The bands are everyone's.
    :shared_input("/_calls/waiting/set_wish", "band_ids"),
    :shared_input("/_calls/own_hours/ask", "wanted"),
  ])
}

const only_for_the_secretary: List<Text> = [
  "/_calls/attendance/count_sheet",
  "/_calls/attendance/set_head_count",
  "/_calls/bands/add",
  "/_calls/bands/limited_members",
  "/_calls/bands/remove",
  "/_calls/bands/update",
  "/_calls/people/*",
  "/_calls/register/add",
  "/_calls/register/everyone",
  "/_calls/register/remove",
  "/_calls/rounds/*",
  "/_calls/waiting_list/*",
]

// List what a lower role may use after `except`, so that a route that's added later is refused too.
const only_for_admins = """
  /_calls/people/* except /_calls/people/list /_calls/people/invite /_calls/people/withdraw
  /_calls/people/resend /_calls/people/set_disabled
  """

// This is called for each of two customers, on one server. Each is someone who is waiting and has
// an open offer, a member who has logged a visit, and a limited member with a request.
fn set_up_users(name: Str) -> Customer {
  (user, signed_out, admin) = (applicant(name), joined("old-{name}"), signed_in("admin"))
  expect signed_out.post("/_calls/sign_out", "").status() == 204
  ((clerk, _), (leaver, leaver_id)) =
    (invited("clerk-{name}", :secretary), invited("left-{name}", :secretary))
  member = old_member(admin, "member-{name}")

  hour = if name == access_test.names[0] { 6 } else { 12 }
  limited = limited_member(admin, "limited-{name}", hour)
  band_id = add_band(admin, :sunday, hour, hour + 3)
  member.send(Server.visits.log(date("2027-02-28"), band_id, true))
  wish = Wish { meanwhile: :chosen_bands, band_ids: [band_id] }
  _ = user.send(Server.waiting.set_wish(Edit.of(Wish {}, wish)))

  // The test's own requests may have put others on the list by now, who would be owed the offer.
  row = row_for(admin, name)
  _ = admin.send(Server.waiting_list.set_date(row.id, Edit.of(row.since, date("1960-01-01"))))
  proposal = Proposal { person_id: row.id, hours: :limited([band_id]) }
  shown = Slot { day: :sunday, from: hour * 60, until: (hour + 3) * 60 }
  _ = admin.send(
    Server.attendance.set_head_count(band_id, date("2027-02-21"), Edit.of(none, 2), shown: shown)
  )
  admin.send(Server.rounds.send([proposal]))

  own_ids = (limited.send(Server.own_hours.mine()) else never).bands.map(band => band.id)
  expect hand_back(limited, own_ids[2]) == "given back"
  expect ask_for(limited, [band_id], given_up: [own_ids[0]]) == "asked"
  change = Proposal { ..proposal, person_id: row_for(admin, "limited-{name}").id }
  admin.send(Server.rounds.send([change]))
  limited.send(Server.offers.decline(newest_offer(limited)))

  Customer {
    people: [user, member, limited],
    staff: [copy admin, copy clerk],  // They may see every user's data.
    staff_only: only_for_the_secretary,
    refused: [(signed_out, "/_calls/account/my_name"), (clerk, only_for_admins)],
    leavers: [(leaver, admin.new_call(Server.people.set_disabled(leaver_id, true)))],
  }
}

// They're first on the list, and have accepted three bands on Saturday.
fn limited_member(admin: TestClient, name: Str, hour: Int) -> TestClient {
  person = applicant(name)
  row = row_for(admin, name)
  _ = admin.send(Server.waiting_list.set_date(row.id, Edit.of(row.since, date("1950-01-01"))))
  band_ids = [0, 1, 2].map(later => add_band(admin, :saturday, hour + later, hour + later + 1))
  for id in band_ids { count_heads(admin, id, "2027-02-20", 2) }
  admin.send(Server.rounds.send([Proposal { person_id: row.id, hours: :limited(band_ids) }]))
  person.send(Server.offers.accept(newest_offer(person)))
  person
}

// ## Secrets
// The test above lets a `:shared` route send anything. Each of these plays a scene twice, changing
// only a secret, and fails if any route then sends an outsider something different.

// two_worlds can't make up arguments for these writes, so an outsider sends them in the scene.
fn try_awkward_writes(outsider: TestClient, band_id: Text, person_id: Text) {
  terms = bands.Terms { from: at_hour(8), until: at_hour(10), limit: 10 }
  _ = outsider.post_call(Server.bands.add([:friday], at_hour(8), at_hour(10), 10))
  _ = outsider.post_call(Server.bands.update(band_id, Edit.of(terms, terms)))
  _ = outsider.post_call(
    Server.attendance.set_head_count(band_id, date("2027-02-14"), Edit.of(none, 1))
  )
  _ = outsider.post_call(Server.rounds.send([Proposal { person_id, hours: :full }]))
  _ = outsider.post_call(Server.visits.log(date("2027-02-28"), band_id, true))
  band = OwnBand { id: band_id, slot: Slot { day: :monday, from: 360, until: 540 } }
  _ = outsider.post_call(Server.own_hours.give_back(Seen.of(band)))
  _ = outsider.post_call(Server.reset.set_password("a-guess", "a-password"))
}

test "only the secretary can tell what someone's email address is" {
  set_time_limit(5m)
  two_worlds.run(play, worlds => {
    (admin, (bo, bo_id)) = (signed_in("admin"), invited("bo"))
    sunday = add_band(admin, :sunday, 8, 10)
    _ = worlds.secretly_either(
      owner: admin,
      outsiders: [copy bo, anonymous()],
      () => admin.post_call(Server.people.invite("Ann", "ann@example.com", :swimmer)),
      () => admin.post_call(Server.people.invite("Ann", "amy@example.com", :swimmer)),
    )

    for outsider in [bo, anonymous()] { try_awkward_writes(outsider, sunday, bo_id) }
  })
}

test "only the secretary can tell who else is on the list" {
  set_time_limit(5m)
  two_worlds.run(play, worlds => {
    (admin, bo, since) = (signed_in("admin"), applicant("bo"), date("2020-01-01"))
    (sunday, bo_id) = (add_band(admin, :sunday, 8, 10), copy row_for(admin, "bo").id)
    _ = worlds.secretly_either(
      owner: admin,
      outsiders: [copy bo, anonymous()],
      () => admin.post_call(Server.waiting_list.add("Ann", "ann@example.com", since)),
      () => admin.post_call(Server.waiting_list.add("Amy", "amy@example.com", since)),
    )

    for outsider in [bo, anonymous()] { try_awkward_writes(outsider, sunday, bo_id) }
  })
}

test "nobody else can tell which member came to a sitting, not even the secretary" {
  set_time_limit(5m)
  two_worlds.run(play, worlds => {
    admin = signed_in("admin")
    sunday = add_older_band(admin, :sunday, 8, 10, 1)
    count_heads(admin, sunday, "2027-02-21", 0)
    visit = Server.visits.log(date("2027-02-28"), sunday, true)
    (aino, eino) = (old_member(admin, "aino"), old_member(admin, "eino"))
    (onni, _) = (old_member(admin, "onni"), applicant("ann"))
    _ = worlds.secretly_either(
      owner: aino,
      outsiders: [copy admin, copy onni],
      () => aino.post_call(visit),
      () => eino.post_call(visit),
    )

    // The visit fills the band, so the refusal depends on it.
    proposal = Proposal { person_id: row_for(admin, "ann").id, hours: :limited([sunday]) }
    expect admin.post_call(Server.rounds.send([proposal])).status() == 400
    expect onni.post_call(visit).status() == 200
    for outsider in [admin, onni] { try_awkward_writes(outsider, sunday, proposal.person_id) }
  })
}

test "others on the list can't tell whether an offer was declined or withdrawn" {
  set_time_limit(5m)
  two_worlds.run(play, worlds => {
    club = small_club()
    expect club.offer("ann", [club.mon]) == "sent"
    (offer, ann_id) = (newest_offer(club.ann), copy row_for(club.secretary, "ann").id)
    _ = worlds.secretly_either(
      owner: club.ann,
      outsiders: [copy club.bo],
      () => club.ann.post_call(Server.offers.decline(offer)),
      () => club.secretary.post_call(Server.rounds.withdraw(offer.value.id)),
    )

    expect club.bo.post_call(Server.offers.accept(offer)).status() == 404
    expect club.bo.post_call(Server.visits.log(date("2027-03-01"), club.mon, true)).status() == 400
    try_awkward_writes(club.bo, club.mon, ann_id)
  })
}

test "only its member and the secretary can tell what a request is, or that there is one" {
  set_time_limit(10m)
  two_worlds.run(play, worlds => {
    club = april_club()
    expect club.offer("bo", [club.mon, club.wed]) == "sent"
    club.bo.send(Server.offers.accept(newest_offer(club.bo)))
    request = Request { wanted: [club.tue], given_up: [club.mon] }
    _ = worlds.secretly_either(
      owner: club.ann,
      outsiders: [copy club.bo, copy club.cy],
      () => club.ann.post_call(Server.own_hours.ask(Edit.of(Request {}, request))),
      () => club.ann.post_call(Server.own_hours.cancel(Seen.of(request))),
    )

    expect ask_for(club.bo, [club.tue]) == "asked"
    ann_id = copy row_for(club.secretary, "ann").id
    for outsider in [copy club.bo, copy club.cy] { try_awkward_writes(outsider, club.mon, ann_id) }
  })
}
