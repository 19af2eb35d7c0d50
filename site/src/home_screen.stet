// The front page, which says where the user stands with the club.
import ../../src/account
import ../../src/register
import ../../src/visits
import ../../src/waiting
import ./layout { Heading, Shell }
import ./logbook_card { LogbookCard }
import ./member_cards { MembershipCard }
import ./place_cards { JoinCard, PlaceCard, WishForm }

view HomeScreen() at "/" in Shell {
  live name = await Server.account.my_name()
  live standing = await Server.waiting.standing()
  live membership = await Server.register.mine()
  live logbook = await Server.visits.logbook()

  <Heading title="Hei, {@name}" about="Here's where you stand with the club."/>
  if @membership is not none { <LogbookCard logbook={@logbook}/> }
  if @standing.place is some(place) {
    <PlaceCard place={place} list_length={@standing.list_length} today={@standing.today}/>
    if @membership is none { <WishForm wish={place.wish}/> }
  } else if @membership?.kind != some(:full) {
    <JoinCard list_length={@standing.list_length}/>
  }
  if @membership is some(membership) { <MembershipCard membership={membership}/> }
}
