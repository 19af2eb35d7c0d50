# Reviews

## 9 January 2027, at b42c080
**No bug found.** I read the server and the page, and tried these:
- **In scenes:** another week at midnight, after the clock is set back, during a mail outage and a restart, for two lapsed offers of one person, and for a change whose given-up band had moved. Pages left open for days, a lost reply to a round, rows and bands changing under an open dialog, corrected dates, and signing up with an invited address.
- **On the built server:** a stranger and a swimmer on the secretary's routes, 16 extensions of one offer at once, odd names and addresses, a relay that refuses 30 of 50 addresses, a kill with mail queued, and the previous release's data. With 21 bands, 900 members and 3,000 waiting, a round of 700 took 2 s. A further 2,000 at once were refused at the 10 s limit, with a message.
- **In Chromium:** widths from 320 to 1280 px, and a suggested round of 210 from a list of 1,500, which took 1 s.

I didn't try lapses or moved bands that an earlier release really saved, since I couldn't move a built server's clock.

### For the owner to decide
I saw each of these, and each may be what you want. Cases start from the club in the ticket "Give an offer another week": on 5 April, A, B and C are waiting, and Mon, Tue, Wed and Thu have room for 6, 1, 3 and 8.

1. **Someone who turned down other hours blocks a lapsed offer's week.** One round offers B Mon and C Wed. B declines, and C's lapses. On 20 April C's week is refused because B "has waited longer", though Wed has room for 3. This is the open question in NOTES.md. A suggested round shares different bands out down the list, so expect it often.
2. **A busy evening looks empty if nobody logs or counts it.** Tue 17–21 had head counts of 9 until 30 March. For the next four Tuesdays there's no head count, and one member logs a new band, Tue 6–9. On 28 April the evening has an average of 0, and room for 10. Taking one visit back can also give a full band room for 1.
3. **An open offer gets its week however full its band is.** B is offered Tue, and its limit is then lowered to 5, under an average of 9. The week is given with no warning, and B joins on 26 April.
4. **Withdrawing an offer can leave its person passed over.** One round offers B Mon and C the only Tue. B's is withdrawn. C's stands and can be given another week, while B can't be offered Tue.
5. **Whether two lapsed offers both get a week depends on the order.** A has a lapsed change and a lapsed full membership. If the change goes first, both are given. If the full membership does, the change is refused while that's open. The page doesn't say so beforehand.
6. **Someone who can't sign in can still hold a place for 21 days.** A disabled account has to be offered its turn, and can be given another week. Someone who was invited as a secretary and let that expire is mailed another secretary's offer with no new invitation, and the sender isn't told. Nor does the page show that an offer's letter is being refused by the relay.
7. **A name that's typed for a known address is dropped without a word.** Enter "Veiko" from the paper list, take him off, and enter "Veikko" with the same address. The page says "Added.", and lists Veiko. "Invite someone" does the opposite: inviting "Liisa" at that address puts her name on his place.
8. **On a slow connection, a head count that's corrected at once keeps its first value.** With the first save 5 s late, type 1 and then 12. The 1 is saved, and lowers the average. The page does say that the 12 didn't go through.
9. **Long names push the buttons out of the list of offers.** At 800 px, with a name of 35 characters, "Another week" is cut to "An" at the table's edge, and "Withdraw" is out of sight.
