# Reviews

## January 9, 2027, at f813fb1

One bug was found. Everything below was seen in the built page, in Chromium.

### Bug: for up to a minute after the day changes, a revision or a new order gets the old date

**Input.** On Friday, January 8, 2027, confirm the opening example, and leave the page open. Move the browser's clock on to Monday, January 11, at 9:00, to stand for a laptop that slept through the weekend. Within the next minute, mark parcel 1 as shipped, press *Revise*, and press *Confirm the revision*.

**The right answer.** README.md says that a revision is dated today, is planned from that date, and warns of each unmarked parcel that was to ship before then. So it's dated January 11, the page warns of parcel 2, and that parcel's mugs leave Reno on January 11 and arrive on January 18. The same steps give just that if the page is reloaded first.

**What it did.** The confirmation says "Revision 1, dated Fri, Jan 8, 2027". There's no warning. Parcel 2, which hasn't shipped, "Ships Fri, Jan 8", three days ago, and the customer is promised it on January 15. Once that's confirmed, it stays so after a reload, and the page never warns of it.

*New order* in that minute is likewise placed on January 8, with parcels that ship then. If it's still a draft when the minute is up, the page does warn that its date has gone by.

It also happens with no jump of the clock. Open the page at 23:59:55 on January 13, confirm the order, and press *Revise* at 00:00:07. The revision is dated January 13.

### For the owner to decide

These follow from gaps that README.md names, or from rules that were accepted, and each could hurt someone. They start from the opening example, confirmed on January 8, unless they say otherwise.

1. **A refund that's no longer due is forgotten.** On January 15, mark parcels 1 to 3, revise the discount to 25%, and confirm. The agent is told to refund $42.84. Revise it back to 10%, and the notice just goes, with the total at $639.83 again. If the refund was made, the shop is $42.84 short, and nothing says so.
2. **A rollback changes confirmed orders' dates for good.** On January 9, set Columbus to 5 and Reno to 1, and confirm. The parcels arrive on January 12, 19 and 27. Serve the page from before travel times (cb68bc4), start any new order, and go back to today's page. The first order now has 2, 3 and 5, and arrives on January 18, January 19 and February 2, with no warning.
3. **A tab that still has that earlier page shows the same wrong dates,** with no warning. But it didn't overwrite anything, as README.md's "Limits" says it would. Once today's page had been opened in another tab, the old tab's save was refused, and it said so.
4. **Shipped parcels are listed under a new address.** On January 11, mark parcels 1 and 2, revise, and change the address. The confirmation has one "Deliver to", the new one, though those two are on their way to the old one. Neither the agent nor the customer is told that.
5. **A draft whose date has gone by can be confirmed as it is.** Save a draft on January 8, and confirm it on January 20. The warning goes, and the customer is told that three parcels ship on January 8 and 14.
6. **A mistyped travel time can't be corrected for a parcel that's marked.** On January 14, mark parcels 1 to 3, revise, and set Dallas to 15. The set still arrives on January 19, and the confirmation says that nothing has changed. This is the decision that README.md says the owner hasn't yet seen.

### What was tried, and held

- **The proved rules and the plans.** 336 drawn orders, with travel times from 1 to 15, were confirmed on the page, and went through 795 confirmed revisions and 213 discarded ones. A separate model checked the plans against every combination of departures, and the units, stock, sets, shipped parcels, charges, refunds, warnings, printed dates and lists of changes. None differed.
- **Entries.** Odd text in the travel times, tax rate, fee and dates, and names with accents or markup. A half-typed time followed by Confirm, Undo, *New order*, a reload, or another tab's change. Double clicks and double taps, Ctrl+Z, and 205 changes with Undo.
- **Edges.** 60 deliveries that are all needed, which give 61 plans and open in under a second. December 31, 2099, two far time zones, AF-99999, and deleting the last order on a page of the list.
- **Saving and showing.** A full browser and then making room, a browser that's killed, the print layout while messages are showing, and a phone 360 pixels wide.

Not tried: two tabs saving within milliseconds, the calendar picker, a real printer, and any browser but Chromium.
