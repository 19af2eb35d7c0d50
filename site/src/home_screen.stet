// The front page, which says where the user stands with the club.
import ../../src/account
import ../../src/offers
import ../../src/own_hours
import ../../src/register
import ../../src/visits
import ../../src/waiting { Standing }
import ./hours_cards { HoursCard }
import ./layout { Heading, Shell }
import ./logbook_card { LogbookCard }
import ./member_cards { MembershipCard, QuietestBands }
import ./offer_cards { OpenOfferCard, PastOffers }
import ./place_cards { JoinCard, PlaceCard, WishForm }
import ./request_card { RequestCard }
import ./secretary_card { SecretaryCard }

view HomeScreen() at "/" in Shell {
  live name = await Server.account.my_name()
  live is_secretary = await Server.account.is_staff()
  live standing = await Server.waiting.standing()
  live membership = await Server.register.mine()
  live limited_hours = await Server.own_hours.mine()
  live logbook = await Server.visits.logbook()
  live my_offers = await Server.offers.mine()
  live open_offers = @my_offers.filter(offer => offer.outcome is :open)
  live past_offers = @my_offers.filter(offer => offer.outcome is not :open)

  <Heading title="Hei, {@name}" about="Here's where you stand with the club."/>
  for offer in @open_offers key offer.terms.id { <OpenOfferCard offer={offer}/> }
  if @is_secretary { <SecretaryCard/> }
  if @membership is some(membership) and @limited_hours is some(hours) {
    <div class="limited-cards">
      <HoursCard membership={membership} bands={hours.bands}/>
      <RequestCard own={hours} is_waiting={@standing.place is not none}/>
      <LogbookCard logbook={@logbook}/>
      <div class="standing"><StandingCard standing={@standing}/></div>
      <QuietestBands/>
    </div>
  } else if @membership is some(membership) {
    <div class="member-columns">
      <LogbookCard logbook={@logbook}/>
      <div class="stack">
        <MembershipCard membership={membership}/>
        <QuietestBands/>
      </div>
    </div>
  } else {
    <StandingCard standing={@standing}/>
    if @standing.place is some(place) {
      <WishForm wish={place.wish}/>
    } else {
      <p class="muted">
        "Already a member, or on the club's paper list? Don't join here. Ask the secretary to enter you with your real date."
      </p>
    }
  }
  if not @past_offers.is_empty() { <PastOffers offers={@past_offers}/> }
}

view StandingCard(standing: Standing) {
  if standing.place is some(place) {
    <PlaceCard place={place} list_length={standing.list_length} today={standing.today}/>
  } else {
    <JoinCard list_length={standing.list_length}/>
  }
}
