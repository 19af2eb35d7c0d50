// The front page, which says where the user stands with the club.
import ../../src/account
import ../../src/waiting
import ./layout { Heading, Shell }
import ./place_cards { JoinCard, PlaceCard, WishForm }

view HomeScreen() at "/" in Shell {
  live name = await Server.account.my_name()
  live standing = await Server.waiting.standing()

  <Heading title="Hei, {@name}" about="Here's where you stand with the club."/>
  if @standing.place is some(place) {
    <PlaceCard place={place} list_length={@standing.list_length} today={@standing.today}/>
    <WishForm wish={place.wish}/>
  } else {
    <JoinCard list_length={@standing.list_length}/>
  }
}
