# Notes

## Open questions
None.

## Rules that always hold
README.md explains the words. A change of hours is an offer of limited hours too, for the bands that it adds, so every rule here about limited hours covers it unless it says otherwise.

1. No offer pushes a band over its limit as it's made, or as it's opened again after lapsing. Each open offer and each new member counts as one more visitor, and so do the offers that are sent together.
2. Nobody is offered hours, or has a lapsed offer opened again, ahead of someone who has waited longer and could be offered them. Someone with an open offer, even one from the same round, can't be offered limited hours. There's one deliberate exception: whoever was made an offer of any kind on the same day as lapsed limited hours has had their turn, and doesn't stop those from getting another week. That doesn't count an offer that was withdrawn, whether by the secretary or because its person left the list or their membership ended.
3. Only the person who was offered a place can accept or decline it, once, while it's open. Its bands never change, and limited hours are accepted only at the times that were offered.
4. An offer is open through the 14th day after it's made. If it's open or has lapsed, it can be given another week, once, through its 21st day, which becomes its last. Nothing else changes its last day, and no offer is answered later than that.
5. Nobody loses their position for a full membership by declining an offer, letting it lapse, having it withdrawn or accepting limited hours. Nor does anyone move when a member makes a request or gives a band back, or when an offer is given another week.
6. People join the list at its end, unless the secretary enters or corrects their date.
7. Someone on the list becomes a member, and a limited member gains a band, only by accepting an offer. They get just the hours of it that they accept. A change of hours takes away only the bands that it named, as it's accepted.
8. Only a limited member on the list has a request.
9. A member's visit is logged once for each sitting, in their own hours. No band has more room just after that than just before.
10. Bands never overlap, and no new offer rests on anything that was logged or entered before its band gained hours.
11. Without a head count, a sitting is in an average only if somebody logged that sitting, and it's after the day that its band was added. Only a head count of 0 says that nobody came.
12. No entry or invitation renames someone who is on the list, is a member or has a password. If the typed name isn't exactly theirs, it's refused, the secretary is told whose address it is, and nothing is changed or mailed. Any other reason to refuse it is given first. For anyone else, the typed name replaces the old one.
13. People see and do only what this table gives them.

| Who | Sees | Does |
|-|-|-|
| A visitor | The sign-in page | Creates an account |
| Anyone with an account | The bands and how crowded they are, as numbers. The length of the list. Their own position, offers and visits | Joins or leaves the list, says which hours suit them, and answers their own offers |
| A member | The same | Also logs their own visits, and may resign |
| A limited member | Also their own request | Also gives back a band, and makes, alters or cancels their own request |
| The secretary | Also the whole list, the members, and every request and offer, but not who came when | Sets the bands, their limits and the head counts, makes and withdraws offers, gives them another week, keeps the list and the register, and invites or disables people |
| An admin | What the secretary does | Also gives out roles |

## Other rules
### Bands
- Days and times are Helsinki's, wherever the reader is.
- A band's limit can always be changed, and its day never. It can't be given new times or removed while an open offer of limited hours would give it to someone, or removed while it's all that a limited member has.
- A band whose new times include a minute that the old ones didn't starts afresh. Its sittings through that day lose their figures, and only a head count that's entered afterwards gives one a figure again. A band that's only shortened keeps its figures.
- At its new times it's still the same band, for its limited members, the wishes that name it and anyone who turned it down.

### Visits and averages
- A visit can be logged or taken back from the start of its sitting until 7 days later, but not for a day before its member joined. It goes by the hours that they have as they log it, so one to a band that they no longer have still counts, and can't be taken back.
- A visit that's left out of an average stays in its member's logbook, under its band's present times.
- A head count can be entered or changed only for one of its band's last four sittings. It's refused if the band has gained hours since the sheet showed it. That sitting then counts as its head count or its logged visits, whichever is higher.
- A band's average is over its last four sittings before today, and no older one takes the place of one that's left out. The latest is still being logged. Unless it has a head count, it's in the average only if another of the four has a figure, and its visits are above the average of those that do.
- A full member is new in every band for 28 days after getting their hours. A limited member is new in each band for 28 days after getting it, while they have it, and a change of hours doesn't restart or cut short the count in one that they keep. They're also new in a band for 28 days after the day through which it last started afresh.

### The list and the members
- Anyone with an email address can join the list, once for each address and with no approval. It shows only the name that they chose.
- Of two people with the same date, the one who was entered first is ahead.
- A date that the secretary enters or corrects has to be from 1 January 1900 through today. An earlier one that's already saved stays until it's corrected.
- A full member can't be on the list. A limited member stays on it, and keeps their position and any offer of a full membership if their membership ends.
- Leaving the list, or accepting a full membership, withdraws someone's open offers and ends their request. The end of a membership does that to their change of hours and their request.
- A disabled account stays on the list, and is offered a place in its turn, which it holds like anyone else.
- An invitation can't be deleted while its person is on the list or in the register.

### Offers
- A band with no average can't be offered. A full membership needs room in every band.
- Within a round, the secretary chooses who gets which hours, so the first in line can be given Monday and the second the only Tuesday. A suggested round always puts full memberships first.
- Someone who isn't a member is offered only the bands that they say would suit them. A limited member is offered only those that their request wants, so one with no request holds nobody up for limited hours.
- Someone can have one open offer of limited hours, and one of a full membership. A limited member who is offered the latter counts twice in their own bands.
- Limited hours can be accepted in part, with at least one band, and the rest count as declined. A full membership is all or nothing.
- Hours that someone declined or left unanswered aren't offered to them again until 8 weeks after that offer was made, so that the people behind them get a turn. A full membership and limited hours are counted apart.
- A withdrawn offer doesn't use up its person's turn, and the round's other offers stand.

### Another week
- It stays the same offer, even if its person has since altered their wish or request, or cancelled it. If offers lapsed together and there's room for only some, it goes to those that the secretary gives the week first.
- If the week can't be given, the secretary is told why, and nothing is changed or mailed. Besides rules 1, 2 and 4, a lapsed offer is refused it if:
  - its person isn't on the list, or has an open offer that would stand in the way of a new one;
  - one of its bands has no figures, or the club has no bands;
  - it's of limited hours, and one of its bands has been removed or has other times than were offered. That includes one that an earlier release saved as lapsed, since the times weren't recorded;
  - it's of limited hours for someone who wasn't a member, and they've become one;
  - it's a change of hours, and that membership has ended, or has had another change in the past 8 weeks.

### Changing limited hours
- A request has at least one band that the member wants and doesn't have, and any of their own that they'd give up, even all of them. They have one at most, and it holds no room. The hours that suited them as an applicant neither make a request nor limit one.
- A band that's removed or given back drops out of a request, which ends if no wanted band is left. Altering or cancelling it never changes an offer that has been made.
- A change of hours gives up all that the request does when the round is sent, and frees nothing until it's accepted.
- Accepting one, even in part, takes away all the bands that it gives up. It also ends the request, even one that has been altered since. The member keeps their other bands and the date that they joined. If it's declined, lapses or is withdrawn, their hours and their request stay.
- Someone who accepts one isn't offered another until 8 weeks after that offer was made, even if they resign and come back. Meanwhile they hold nobody up for limited hours.
- A limited member can give back any band but their last, and needn't be on the list. A band that has been removed doesn't count as another. An open change of hours that gives it up can still be accepted.

### Mail
- An offer is mailed to its person when it's made, and again with its new last day if it's given another week. Each letter is tried until it goes or the offer closes.
- If they still have no password, a new invitation goes with it, unless their role is as high as the sender's. Every invitation lasts 23 days, so that it outlasts an offer that has another week. It's tried for three days, and after that "Forgot your password?" sends another.
- No round is sent, and no offer is given another week, while a mail setting is missing or wrong.
- A limited member is mailed once when a band of theirs gets new times, even shorter ones, or is removed. The letter has its old times, any new ones, and the hours that this leaves them.
- Someone is mailed once when the secretary presses "Withdraw" on their offer, and not if it ends in any other way. The letter says what it was, and that they keep their position.
- Trouble with mail never stops the secretary from moving or removing a band, or withdrawing an offer. The letter waits while a mail setting is missing or wrong, and is then tried for three days from its first try, even if the relay refuses it. It says how things stood just after the event, and when that was, since letters that were held up may arrive in any order.

### If the server's clock is set back
- A lapsed offer stays lapsed if a round has been sent, a lapsed offer opened again, or a band removed or given new times since, or its person has left the list. So does a change of hours whose membership has ended. Otherwise it's open again. Either way, it may still be given another week.
- If the list ends with a later date than today's, a newcomer gets that date, so that they're still last.
- If someone has logged a later day than today, a band that starts afresh loses its sittings through that day too.
