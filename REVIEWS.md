# Reviews

## 9 January 2027, at b42c080
**No bug found.** I read the server and the page, and tried these:
- **In scenes:** another week at midnight, after the clock is set back, during a mail outage and a restart, for two lapsed offers of one person, and for a change whose given-up band had moved. Pages left open for days, a lost reply to a round, rows and bands changing under an open dialog, corrected dates, and signing up with an invited address.
- **On the built server:** a stranger and a swimmer on the secretary's routes, 16 extensions of one offer at once, odd names and addresses, a relay that refuses 30 of 50 addresses, a kill with mail queued, and the previous release's data. With 21 bands, 900 members and 3,000 waiting, a round of 700 took 2 s. A further 2,000 at once were refused at the 10 s limit, with a message.
- **In Chromium:** widths from 320 to 1280 px, and a suggested round of 210 from a list of 1,500, which took 1 s.

I didn't try lapses or moved bands that an earlier release really saved, since I couldn't move a built server's clock.

### For the owner to decide
I saw each of these, and each may be what you want. Cases start from the club in the ticket "Give an offer another week": on 5 April, A, B and C are waiting, and Mon, Tue, Wed and Thu have room for 6, 1, 3 and 8.

1. **Someone who turned down other hours blocks a lapsed offer's week.** One round offers B Mon and C Wed. B declines, and C's lapses. On 20 April C's week is refused because B "has waited longer", though Wed has room for 3. This is the open question in NOTES.md. A suggested round shares different bands out down the list, so expect it often.
2. **A busy evening looks empty if nobody logs or counts it.** Tue 17–21 had head counts of 9 until 30 March. For the next four Tuesdays there's no head count, and one member logs a new band, Tue 6–9. On 28 April the evening has an average of 0, and room for 10. Taking one visit back can also give a full band room for 1.
3. **An open offer gets its week however full its band is.** B is offered Tue, and its limit is then lowered to 5, under an average of 9. The week is given with no warning, and B joins on 26 April.
4. **Withdrawing an offer can leave its person passed over.** One round offers B Mon and C the only Tue. B's is withdrawn. C's stands and can be given another week, while B can't be offered Tue.
5. **Whether two lapsed offers both get a week depends on the order.** A has a lapsed change and a lapsed full membership. If the change goes first, both are given. If the full membership does, the change is refused while that's open. The page doesn't say so beforehand.
6. **Someone who can't sign in can still hold a place for 21 days.** A disabled account has to be offered its turn, and can be given another week. Someone who was invited as a secretary and let that expire is mailed another secretary's offer with no new invitation, and the sender isn't told. Nor does the page show that an offer's letter is being refused by the relay.
7. **A name that's typed for a known address is dropped without a word.** Enter "Veiko" from the paper list, take him off, and enter "Veikko" with the same address. The page says "Added.", and lists Veiko. "Invite someone" does the opposite: inviting "Liisa" at that address puts her name on his place.
8. **On a slow connection, a head count that's corrected at once keeps its first value.** With the first save 5 s late, type 1 and then 12. The 1 is saved, and lowers the average. The page does say that the 12 didn't go through.
9. **Long names push the buttons out of the list of offers.** At 800 px, with a name of 35 characters, "Another week" is cut to "An" at the table's edge, and "Withdraw" is out of sight.

## 9 January 2027, second review, at 578f612
**No bug found.** I read the server and the page, and tried what the review above didn't:
- **In Chromium, with real keys:** reloading, Back and other people's saves in the middle of a head count, a round, an answer, a wish, a request and a band's form. Typing all 448 head counts of a week with 112 bands. Sorting and searching Finnish names, a shared device, being demoted with the list open, and another time zone.
- **On the built server:** nine kinds of missing, wrong or unusual mail settings, two admins demoting each other at once, and ADMIN_EMAIL set to a demoted, invited or ordinary account. A data file cut short and a missing store, which both stop it with a clear message, a linked folder, and a second server on the same data. With 900 members, 2,000 waiting and 40 front pages open, 60 people logged visits at once, and the slowest save took 24 ms.
- **Earlier releases' data,** from builds of c1a99af and 95d9e7c with their dates set 16 days back. The last release's lapses are given or refused their week as NOTES.md says. For the first release's, see 8 below.
- **In scenes:** a logbook that's open past midnight, quick ticks on a bad connection, a session that ends during an answer, "Forgot your password?" during an invitation, and 750 random steps on the page.

I didn't try the Docker image, out/backup, a relay with TLS, or any browser but Chromium.

### For the owner to decide
I saw each of these, and each may be what you want. A, B, C and the bands are as in the review above.

1. **One tick can give a new band room that isn't there.** Add Tue 17–21, with a limit of 10, on Tuesday 2 March. One member logs 23 February, on the last day that it can be logged, and nine log that evening. On 3 March the average is 5, there's room for 5, and an offer is sent. Without that tick it would have no average yet. A band that gains hours ignores visits to its earlier sittings, but a new one doesn't.
2. **A lapsed offer can take the last place from someone ahead, whose offer lapsed with it.** One round offers B and C Wed, and both lapse. On 20 April Wed has room for 1. C is given another week with no warning, and B's is then refused for lack of room.
3. **Nobody is mailed when something is taken away.** A has Mon 6–9 and Thu. Monday is moved to 19–22 and Thursday is removed, so A has only Mon 19–22, and gets no letter. Nor does someone whose offer is withdrawn, whose membership is ended, or who is taken off the list.
4. **Ending the wrong limited membership can't be undone.** B has Tue, which is now full, and the secretary ends the membership by mistake. "Add a present member" refuses B, and only makes full members anyway. A new offer is refused for lack of room.
5. **Namesakes can't be told apart by address.** Anyone can take the name of someone else on the list. The waiting list and the round show no address, so the secretary has only the date to go by when correcting one or taking someone off.
6. **A secretary can put themselves first.** They join the list, correct their own date to 2001, offer themselves the only full membership, and accept. The list doesn't mark a date as corrected.
7. **One newcomer during a wrong clock misdates those who follow.** D joins while the server's clock is a year ahead. After it's put right, E joins on 6 April 2027 and is dated 5 April 2028. Someone who is later entered with 20 May 2027 goes ahead of both. Nothing warns the secretary.
8. **An offer whose band the first release moved is opened again at the new times.** That release offers Wed 17–21, and moves the band to 6–9. After an upgrade the lapsed offer gets its week, and is accepted as Wed 6–9, on the evening's figures. It needs an upgrade from that release within 21 days of the offer.
9. **Some unsaved work goes without a word.** Reloading loses a round's ticks, and a head count whose box hasn't been left. Reloading an offer, or looking at "The week" and coming back, ticks all of its bands again.
10. **A visit can drop out of the logbook's list,** though the total still has it. That happens when its band is removed. If today's band is moved to later in the day, the visit is hidden while the new time hasn't come.
