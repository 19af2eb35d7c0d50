# Notes

## Open questions
None.

## Rules that always hold
1. No offer pushes a band over its limit, and nor does another week for a lapsed one. Each open offer and each new member counts as one more visitor, and so do the offers that are sent together.
2. Nobody is offered hours ahead of someone who has waited longer and could be offered them. Someone with an open offer, even one from the same round, can't be offered limited hours or a change. There's one deliberate exception: whoever was made an offer of any kind on the same day as lapsed limited hours or a lapsed change has had their turn, unless theirs was withdrawn, and doesn't stop it from getting another week.
3. Only the person who was offered a place can accept or decline it. They can do so once, while it's open, and its bands never change. Its last day changes only when it's given another week.
4. Declining limited hours never costs anyone their position for a full membership. Nor does accepting them, or letting the offer lapse. Nor does asking for a change, answering one or giving a band back.
5. People join the list at its end. Only the secretary can enter or correct a date.
6. Someone on the list becomes a member only by accepting an offer, and gets just the hours of it that they accept.
7. Only a member logs their own visits, once for each sitting, in their own hours.
8. Only the secretary sets the bands, their limits and the head counts, and makes offers. Bands never overlap.
9. No band has more room just after a visit is logged than just before.
10. Limited hours are accepted only at the times that were offered.
11. No new offer rests on anything that was logged or entered before its band gained hours.
12. A limited member gains a band only by accepting an offer of it. A change takes away only the bands that it named, as it's accepted.
13. For the bands that it adds, a change follows every rule of an offer of limited hours, here and below. So rules 1 and 2 bind it in the same way.
14. Only a limited member on the list has a request. Only they can make it, and only they and the secretary see it.
15. Only the secretary gives an offer another week, and no offer is answered later than the 21st day after it was made.
16. Giving another week moves nobody on the list.
17. Without a head count, a sitting is in an average only if somebody logged it, and it's after the day that its band was added.
18. No entry or invitation renames someone who is on the list, is a member or has a password.

### Who may see and do what
| Who | Sees | Does |
|-|-|-|
| A visitor | The sign-in page | Creates an account |
| Anyone with an account | The bands and how crowded they are, as numbers. The length of the list. Their own position, offers and visits | Joins or leaves the list, says which hours suit them, and answers their own offers |
| A member | The same | Also logs their visits, and may resign |
| A limited member | Also their own request | Also gives back a band, and if they're on the list, makes, alters or cancels a request |
| The secretary | Also the whole list, the members, and every request and offer, but not who came when | Sets bands and head counts, makes and withdraws offers, gives them another week, keeps the list and the register, and invites or disables people |
| An admin | What the secretary does | Also gives out roles |

## Other rules
- Days and times are Helsinki's, wherever the reader is.
- A band is a stretch of one weekday, so it has one *sitting* a week. Its limit can always be changed, and its day never. Its times can be changed unless it's in an open offer of limited hours.
- A band whose new times include a minute that the old ones didn't starts afresh. Its sittings up to and including that day lose their figures, and only a head count that's entered afterwards gives one a figure again. Visits to them stay in their members' logbooks, under the band's new times. A band that's only shortened keeps its figures.
- If the server's clock has been set back since someone logged a later day, a band that starts afresh loses its sittings through that day too.
- Limited members keep a band at its new times. So do the wishes that name it, and the 8 weeks' wait of anyone who turned it down.
- A band's average is over its last four sittings before today. A sitting with no head count and no visit that counts for it is left out, whatever was logged elsewhere that day. Only a head count of 0 says that nobody came.
- A sitting on or before the day that its band was added is left out unless it has a head count. Its visits stay in their members' logbooks.
- A band's latest sitting, the one in the 7 days before today, is still being logged. Unless it has a head count, it's in the average only if another of the four has a figure, and its visits are above the average of those that do. No older sitting takes its place.
- A band with no average can't be offered. A full membership needs room in every band.
- A full member is new for 28 days after getting their hours, until every sitting in the average could include them.
- A limited member is new in each band for 28 days after getting it, while they have it. A change doesn't restart or cut short the count in a band that they keep. They're also new in a band for 28 days after the day through which it last started afresh.
- A visit can be logged or taken back from the start of its sitting until 7 days later, but not for a day before its member joined. It goes by the hours that they have as they log it.
- A sitting that has a head count counts as that or its logged visits, whichever is higher.
- A head count can be entered or changed only for one of its band's last four sittings. It's refused if the band has gained hours since the sheet showed it.
- Within a round, the secretary chooses who gets which hours, so the first in line can be given Monday and the second the only Tuesday.
- A suggested round always puts full memberships first, even for a member who has asked for a change.
- A withdrawn offer costs its person neither position nor turn, and the round's other offers stand.
- Declining a full membership costs no position either, and nor does leaving it unanswered.
- A limited member who is offered a full membership counts twice in their own bands, since the offer is one more visitor.
- An offer is open through the 14th day after it's made, or the 21st if it's given another week. It's honored even if the band has filled up since.
- If the server's clock is set back, a lapsed offer stays lapsed if a round has been sent, a lapsed offer opened again, or a band removed or given new times since, or its person has left the list. So does a change whose membership has ended. Otherwise it's open again. Either way, it may still be given another week.
- Each offer is mailed to its person, along with a new invitation if they still have no password, unless their role is as high as the sender's. Every invitation lasts 23 days, so it outlasts an offer that has another week.
- No round is sent, and no offer given another week, while a mail setting is missing or wrong. An offer's letter is tried until it goes or the offer closes. An invitation is tried for three days, and after that "Forgot your password?" sends another.
- Hours that someone declined or left unanswered aren't offered to them again until 8 weeks after that offer, so that the people behind them get a turn. A full membership and limited hours are counted apart.
- Someone can have one open offer of each kind. Accepting a full membership, or leaving the list, withdraws the rest.
- Limited hours are offered only to people who aren't members and have no open offer, and only in bands that they say would suit them. A limited member can be offered a change instead.
- Limited hours or a change can be accepted in part, with at least one band. The rest count as declined. A full membership is all or nothing.
- Anyone with an email address can join the list, once for each address and with no approval. It shows only the name that they chose.
- A disabled account stays on the list, and is offered a place in its turn. That holds the place for 14 days, unless the secretary withdraws the offer or takes them off the list.
- The secretary enters the present members and the paper list, with their real dates. That isn't an offer, so it isn't held to the limits or the order. The secretary is trusted with it, as with correcting a date or taking someone off the list.
- If the address in a paper entry, a present member or an invitation has an account whose name isn't exactly the typed one, the typed name replaces it, so long as the account has no password and is neither on the list nor a member. Otherwise it's refused, the secretary is told whose address it is, and nothing is changed or mailed. Any other reason to refuse it is given first.
- A date that the secretary enters or corrects has to be from 1 January 1900 through today. An earlier one that's already saved stays, and on the list it can be corrected.
- Of two people with the same date, the one who was entered first is ahead.
- A newcomer's date is today's. If the server's clock has been set back and the list ends with a later date, they get that date, so that they're still last.
- A full member can't be on the list. A limited member stays on it, and keeps their position if their membership ends.
- An invitation can't be deleted while its person is on the list or in the register.
- A band can't be removed while it's in an open offer of limited hours, or is all that a limited member has.

### When something is taken away
- Each limited member is mailed once when a band of theirs gets new times, even shorter ones, or is removed. The letter has its old times, any new ones, and the hours that this leaves them.
- Someone is mailed once when the secretary presses "Withdraw" on their offer. The letter says what it was, and that they keep their position. An offer that ends in any other way brings no letter.
- Trouble with mail never stops these changes. Each letter is tried for three days from its first try, even if the relay refuses it. While a mail setting is missing or wrong, it waits for that first try.
- A letter says how things stood just after its change, and when that was, since letters that were held up may arrive in any order.

### Another week
- An offer of any kind that's open or has lapsed can be given another week, once, through the 21st day after it was made. That becomes its last day. It stays the same offer, and every 8 weeks' wait still runs from the day that it was made.
- Its person is mailed the new last day, along with a new invitation if an offer would bring one. If the week can't be given, the secretary is told why, and nothing is changed or mailed.
- An open offer has held its place all along, so it gets the week even if its band has filled up since.
- A lapsed offer has let its place go, so the rules that always hold bind it as they would a new one, apart from the exception in rule 2. It's refused the week if:
  - its person isn't on the list, or has an open offer that would stand in the way of a new one;
  - one of its bands has no room or no figures, or someone who has waited longer could be offered one of them, and that exception doesn't cover them;
  - it's of limited hours or a change, and one of its bands has been removed or has other times than were offered. That includes one that an earlier release saved as lapsed, since the times weren't recorded;
  - it's of limited hours, and its person has become a member;
  - it's a change, and that membership has ended, or has had another change in the past 8 weeks.
- An offer that ended because its person left the list, or their membership ended, counts as withdrawn for that exception too.
- If offers lapsed together and there's room for only some, it goes to those that the secretary gives the week first.
- A wish or a request that has been altered or cancelled doesn't stand in the way, and a change still gives up what it named.

### Changing limited hours
- A *request* has at least one band that the member wants and doesn't have, and any of their own that they'd give up, even all of them. They have one at most, and it holds no room. The hours that suited them as an applicant neither make a request nor limit one.
- A band that's removed or given back drops out of a request, which ends if no wanted band is left. Altering or cancelling it never changes an offer that has been made.
- A *change* offers one or more of the wanted bands, in return for all that the request gives up when the round is sent. It counts as one more visitor in the bands that it adds, and frees nothing until it's accepted. A member with no request holds nobody up for limited hours.
- A band that a change only gives up can still be removed or given new times.
- Accepting a change, even in part, takes away all the bands that it gives up. It also ends the request, even one that has been altered since. The member keeps their other bands and the date that they joined.
- Someone who accepts a change isn't offered another until 8 weeks after that offer was made, even if they resign and come back. Meanwhile they hold nobody up for limited hours.
- A change that's declined, lapses or is withdrawn leaves the member's hours and request as they were. A band that was turned down waits its 8 weeks whether it was offered as limited hours or in a change.
- If the membership ends, or the member leaves the list, the request ends and an open change is withdrawn. An open offer of a full membership outlasts the membership.
- A limited member can give back any band but their last, and needn't be on the list. A band that has been removed doesn't count as another. An open change that gives it up can still be accepted.
- Visits to a band that a member no longer has still count. They stay in the logbook, and can't be taken back.
