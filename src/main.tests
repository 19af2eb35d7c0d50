// Scenes run the real main on a simulated network, disk and clock.
import calls { Edit, Seen }
import test_tabs { css }
import server/scenarios { TestClient, wait }
import ../share/hours { Hours }
import ../share/round { Proposal }
import ./account { joined, signed_in }
import ./rounds { Club, small_club }
import ./waiting { position_of }
import ./waiting_list { row_for }
import ./offers
import ./attendance

// Starts the server and runs a scene. Put any settings that the server needs here, as in "LIMIT=5".
pub fn play(scene: fn()) {
  settings: [Str] = [
    "ADMIN_EMAIL=admin@example.com",
    "ADMIN_PASSWORD=a-password",
    "SMTP={scenarios.mail_relay_address("smtp")}",
    "MAIL_FROM=app@example.com",
    "SITE_URL=https://app.example",
  ]

  scenarios.run(main, settings: settings, scene)
}

test "each link in the header opens its screen, and only the secretary has them all"
    with scenarios, test_tabs {
  play(() => {
    tab = signed_in("admin").open_tab("/account")
    for (link, heading) in [
      ("The week", "The week"), ("Offers", "Offers"), ("Waiting", "Waiting list"),
      ("Members", "Members"), ("Home", "Hei, Admin"),
    ] {
      tab.click(link)
      expect tab.texts(css("h1")) == [heading] and tab.texts(css("header [aria-current]")) == [link]
    }

    expect joined("ann").open_tab("/").texts(css("header nav a")) == ["Home", "The week"]
  })
}

// ## A season
// Things happen in any order, and the server is compared with a ledger that's kept by hand.

type Who = ann | bo | cy
type Package = monday | tuesday | both | full

type Step =
  | offer(Package)
  | offer_two(Package, Package)
  | accept(Who)
  | decline(Who)
  | rejoin(Who)
  | pass_ten_days

// An open offer or a new member, which takes a place in its bands through `last_day`.
data Hold { who: Who, package: Package, is_offer: Bool, last_day: Int }

data Ledger { day: Int = 0, line: List<Who> = [:ann, :bo, :cy], holds: List<Hold> = [] }

// What Monday and Tuesday have left of the two places and the one that they began with.
fn Ledger.room(self) -> (Int, Int) {
  held = @holds.filter(hold => hold.last_day >= @day)
  (
    2 - held.count(it => it.package is not :tuesday),
    1 - held.count(it => it.package is not :monday),
  )
}

test "whatever happens, no band is overfilled and no answer costs a position" (steps: [Step; 24])
    with scenarios {
  set_time_limit(5m)
  play(() => {
    var club = small_club(), ledger = Ledger {}
    for step in steps {
      take_step(edit club, edit ledger, step)
      expect club.room() == ledger.room()  // The club's is never below 0, so nor is the ledger's.
      for who in Who.all {
        expect position_of(client(club, who)) == ledger.line.find(who).map(index => index + 1)
      }
    }
  })
}

fn client(club: Club, who: Who) -> TestClient { [club.ann, club.bo, club.cy][Int(who)] }

fn take_step(edit club: Club, edit ledger: Ledger, step: Step) {
  match step {
    :offer(package) => for who in copy ledger.line {
      send_round(club, edit ledger, [(who, package)])
    }
    :offer_two(first, second) => if ledger.line is [a, b, ..] {
      send_round(club, edit ledger, [(a, first), (b, second)])
    }
    :accept(who) => answer(club, edit ledger, who, is_yes: true)
    :decline(who) => answer(club, edit ledger, who, is_yes: false)
    :rejoin(who) => rejoin(club, edit ledger, who)
    :pass_ten_days => pass_ten_days(edit club, edit ledger)
  }
}

// The server may refuse the round, but has to say why.
fn send_round(club: Club, edit ledger: Ledger, round: [(Who, Package)]) {
  proposals = round.map(((who, package)) => Proposal {
    person_id: row_for(club.secretary, who.name).id,
    hours: hours_in(club, package),
  })

  status = club.secretary.post_call(Server.rounds.send(proposals)).status()
  if status == 400 { return }
  expect status == 200
  for (who, package) in round {
    ledger.holds.push(Hold { who, package, is_offer: true, last_day: ledger.day + 14 })
  }
}

fn hours_in(club: Club, package: Package) -> Hours {
  match package {
    :monday => :limited([club.monday])
    :tuesday => :limited([club.tuesday])
    :both => :limited([club.monday, club.tuesday])
    :full => :full
  }
}

// Answers their newest open offer, if they have one.
fn answer(club: Club, edit ledger: Ledger, who: Who, is_yes: Bool) {
  person = client(club, who)
  offer = person.send(Server.offers.mine()).first_where(it => it.outcome is :open) else return
  seen = Seen.of(offer.terms)
  person.send(if is_yes { Server.offers.accept(seen) } else { Server.offers.decline(seen) })

  package = ledger.holds.remove(
    ledger.holds.find_last_where(it => it.who == who and it.is_offer) else never
  ).package
  if not is_yes { return }
  if package is :full {
    ledger.holds.retain(hold => hold.who != who)
    ledger.line.retain(other => other != who)
  }

  ledger.holds.push(Hold { who, package, is_offer: false, last_day: ledger.day + 28 })
}

fn rejoin(club: Club, edit ledger: Ledger, who: Who) {
  if not ledger.line.has(who) { return }
  client(club, who).send(Server.waiting.leave())
  client(club, who).send(Server.waiting.join())
  ledger.holds.retain(hold => hold.who != who or not hold.is_offer)
  ledger.line = ledger.line.filter(other => other != who) + [who]
}

// Everyone then signs in again, since a session doesn't last all season. The secretary counts the
// same crowds as before, so that the averages stay as they were.
fn pass_ten_days(edit club: Club, edit ledger: Ledger) {
  wait(240h)
  ledger.day += 10
  club.secretary = signed_in("admin")
  (club.ann, club.bo, club.cy) = (signed_in("ann"), signed_in("bo"), signed_in("cy"))
  for row in club.secretary.send(Server.attendance.count_sheet()) {
    heads = if row.id == club.monday { 8 } else { 9 }
    latest = row.sittings.last() else never
    _ = club.secretary.send(
      Server.attendance.set_head_count(row.id, latest.date, Edit.of(none, heads))
    )
  }
}
