# Notes

## Open questions
- **Should limited members count as new again when their band is moved?** They don't. The head counts that give a moved band its first average come from hours that those members didn't have, so for up to four weeks it can show more room than it will have once they come. They could instead count as new members for 28 days after the change.

## Rules that always hold
1. No offer pushes a band over its limit. Each open offer and each new member counts as one more visitor, and so do the offers that are sent together.
2. Nobody is offered hours ahead of someone who has waited longer and could be offered them. Someone with an open offer, even one from the same round, can't be offered limited hours.
3. Only the person who was offered a place can accept or decline it. They can do so once, while it's open, and its bands and last day never change.
4. Declining limited hours never costs anyone their position for a full membership. Nor does accepting them, or letting the offer lapse.
5. People join the list at its end. Only the secretary can enter or correct a date.
6. Someone on the list becomes a member only by accepting an offer, and gets just the hours that it names.
7. Only a member logs their own visits, once for each sitting, in their own hours.
8. Only the secretary sets the bands, their limits and the head counts, and makes offers. Bands never overlap.
9. No band has more room just after a visit is logged than just before.
10. Limited hours are accepted only at the times that were offered.
11. No new offer rests on anything that was logged or entered before its band gained hours.

### Who may see and do what
| Who | Sees | Does |
|-|-|-|
| A visitor | The sign-in page | Creates an account |
| Anyone with an account | The bands and how crowded they are, as numbers. The length of the list. Their own position, offers and visits | Joins or leaves the list, says which hours suit them, and answers their own offers |
| A member | The same | Also logs their visits, and may resign |
| The secretary | Also the whole list, the members and every offer, but not who came when | Sets bands and head counts, makes and withdraws offers, keeps the list and the register, and invites or disables people |
| An admin | What the secretary does | Also gives out roles |

## Other rules
- Days and times are Helsinki's, wherever the reader is.
- A band is a stretch of one weekday, so it has one *sitting* a week. Its limit can always be changed, and its day never. Its times can be changed unless it's in an open offer of limited hours.
- A band whose new times include a minute that the old ones didn't starts afresh. Its sittings up to and including that day lose their figures, and only a head count that's entered afterwards gives one a figure again. Visits to them stay in their members' logbooks, under the band's new times, and still show other bands that the sauna was open. A band that's only shortened keeps its figures.
- If the server's clock has been set back since someone logged a later day, a band that starts afresh loses its sittings through that day too.
- Limited members keep a band at its new times. So do the wishes that name it, and the 8 weeks' wait of anyone who turned it down.
- A band's average is over its last four sittings before today. A sitting with no figure is left out if nobody logged a visit that whole day, as when the sauna was closed, or if the band hadn't been added yet. Otherwise it counts as 0.
- A band's latest sitting, the one in the 7 days before today, is still being logged. Unless it has a head count, it's in the average only if another of the four has a figure, and its visits are above the average of those that do. No older sitting takes its place.
- A band with no average can't be offered. A full membership needs room in every band.
- A member is new for 28 days after getting their hours, until every sitting in the average could include them.
- A visit can be logged or taken back from the start of its sitting until 7 days later, but not for a day before its member joined. It goes by the hours that they have as they log it.
- A sitting that has a head count counts as that or its logged visits, whichever is higher.
- A head count can be entered or changed only for one of its band's last four sittings. It's refused if the band has gained hours since the sheet showed it.
- Within a round, the secretary chooses who gets which hours, so the first in line can be given Monday and the second the only Tuesday.
- A withdrawn offer costs its person neither position nor turn, and the round's other offers stand.
- Declining a full membership costs no position either, and nor does leaving it unanswered.
- A limited member who is offered a full membership counts twice in their own bands, since the offer is one more visitor.
- An offer is open through the 14th day after it's made. It's honored even if the band has filled up since.
- If the server's clock is set back, a lapsed offer stays lapsed if a round has been sent or a band removed or given new times since, or its person has left the list. Otherwise it's open again.
- Each offer is mailed to its person, along with a new invitation if they still have no password, unless their role is as high as the sender's. An invitation lasts 16 days, so it outlasts the offer.
- No round is sent while a mail setting is missing or wrong. An offer's letter is tried until it goes or the offer closes. An invitation is tried for three days, and after that "Forgot your password?" sends another.
- Hours that someone declined or left unanswered aren't offered to them again until 8 weeks after that offer, so that the people behind them get a turn. A full membership and limited hours are counted apart.
- Someone can have one open offer of each kind. Accepting a full membership, or leaving the list, withdraws the rest.
- Limited hours are offered only to people who aren't members and have no open offer, and only in bands that they say would suit them.
- Anyone with an email address can join the list, once for each address and with no approval. It shows only the name that they chose.
- A disabled account stays on the list, and is offered a place in its turn. That holds the place for 14 days, unless the secretary withdraws the offer or takes them off the list.
- The secretary enters the present members and the paper list, with their real dates. That isn't an offer, so it isn't held to the limits or the order. The secretary is trusted with it, as with correcting a date or taking someone off the list.
- A date that the secretary enters or corrects has to be from 1 January 1900 through today. An earlier one that's already saved stays, and on the list it can be corrected.
- Of two people with the same date, the one who was entered first is ahead.
- A newcomer's date is today's. If the server's clock has been set back and the list ends with a later date, they get that date, so that they're still last.
- A full member can't be on the list. A limited member stays on it, and keeps their position if their membership ends.
- An invitation can't be deleted while its person is on the list or in the register.
- A band can't be removed while it's in an open offer of limited hours, or is all that a limited member has.
