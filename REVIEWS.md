# Reviews

## January 9, 2027, at f813fb1

One bug was found. Everything below was seen in the built page, in Chromium.

### Bug: for up to a minute after the day changes, a revision or a new order gets the old date

**Input.** On Friday, January 8, 2027, confirm the opening example, and leave the page open. Move the browser's clock on to Monday, January 11, at 9:00, to stand for a laptop that slept through the weekend. Within the next minute, mark parcel 1 as shipped, press *Revise*, and press *Confirm the revision*.

**The right answer.** README.md says that a revision is dated today, is planned from that date, and warns of each unmarked parcel that was to ship before then. So it's dated January 11, the page warns of parcel 2, and that parcel's mugs leave Reno on January 11 and arrive on January 18. The same steps give just that if the page is reloaded first.

**What it did.** The confirmation says "Revision 1, dated Fri, Jan 8, 2027". There's no warning. Parcel 2, which hasn't shipped, "Ships Fri, Jan 8", three days ago, and the customer is promised it on January 15. Once that's confirmed, it stays so after a reload, and the page never warns of it.

*New order* in that minute is likewise placed on January 8, with parcels that ship then. If it's still a draft when the minute is up, the page does warn that its date has gone by.

It also happens with no jump of the clock. Open the page at 23:59:55 on January 13, confirm the order, and press *Revise* at 00:00:07. The revision is dated January 13.

### For the owner to decide

These follow from gaps that README.md names, or from rules that were accepted, and each could hurt someone. They start from the opening example, confirmed on January 8, unless they say otherwise.

1. **A refund that's no longer due is forgotten.** On January 15, mark parcels 1 to 3, revise the discount to 25%, and confirm. The agent is told to refund $42.84. Revise it back to 10%, and the notice just goes, with the total at $639.83 again. If the refund was made, the shop is $42.84 short, and nothing says so.
2. **A rollback changes confirmed orders' dates for good.** On January 9, set Columbus to 5 and Reno to 1, and confirm. The parcels arrive on January 12, 19 and 27. Serve the page from before travel times (cb68bc4), start any new order, and go back to today's page. The first order now has 2, 3 and 5, and arrives on January 18, January 19 and February 2, with no warning.
3. **A tab that still has that earlier page shows the same wrong dates,** with no warning. But it didn't overwrite anything, as README.md's "Limits" says it would. Once today's page had been opened in another tab, the old tab's save was refused, and it said so.
4. **Shipped parcels are listed under a new address.** On January 11, mark parcels 1 and 2, revise, and change the address. The confirmation has one "Deliver to", the new one, though those two are on their way to the old one. Neither the agent nor the customer is told that.
5. **A draft whose date has gone by can be confirmed as it is.** Save a draft on January 8, and confirm it on January 20. The warning goes, and the customer is told that three parcels ship on January 8 and 14.
6. **A mistyped travel time can't be corrected for a parcel that's marked.** On January 14, mark parcels 1 to 3, revise, and set Dallas to 15. The set still arrives on January 19, and the confirmation says that nothing has changed. This is the decision that README.md says the owner hasn't yet seen.

### What was tried, and held

- **The proved rules and the plans.** 336 drawn orders, with travel times from 1 to 15, were confirmed on the page, and went through 795 confirmed revisions and 213 discarded ones. A separate model checked the plans against every combination of departures, and the units, stock, sets, shipped parcels, charges, refunds, warnings, printed dates and lists of changes. None differed.
- **Entries.** Odd text in the travel times, tax rate, fee and dates, and names with accents or markup. A half-typed time followed by Confirm, Undo, *New order*, a reload, or another tab's change. Double clicks and double taps, Ctrl+Z, and 205 changes with Undo.
- **Edges.** 60 deliveries that are all needed, which give 61 plans and open in under a second. December 31, 2099, two far time zones, AF-99999, and deleting the last order on a page of the list.
- **Saving and showing.** A full browser and then making room, a browser that's killed, the print layout while messages are showing, and a phone 360 pixels wide.

Not tried: two tabs saving within milliseconds, the calendar picker, a real printer, and any browser but Chromium.

## January 9, 2027, at cf50e1c

This second review looked where the first didn't. It found three bugs, which all lose work, but only in a browser that holds very many orders or blocks storage. Everything below was seen in the built page, in Chromium. The long lists of orders were copies of the opening example, written straight into the browser's storage. The first review's bug is still open, since no code has changed.

### Bug 1: once "couldn't be saved" is dismissed, later work is lost with no warning

**Input.** With about 2,660 drafts saved, start new orders until the page says "Your changes couldn't be saved on this device." Press *Dismiss*. Confirm the open order, start another example, confirm that too, and reload.

**The right answer.** README.md says "The page says so when it can't save". So each later change that isn't saved should bring the message back, or a warning should stay on the page.

**What it did.** It gave no further warning. Both orders showed as Confirmed, and it said "The last one is kept in All orders", just as when saving works. After the reload, both were gone.

It also happens with one order, in a browser that's set to block sites' data. Change the discount, press *Dismiss*, and confirm. Nothing more is said, and a reload brings back the opening example.

### Bug 2: deleting orders doesn't let a full tab save, if another tab has been used

**Input.** Fill the browser as above, until tab A can't save its new order. Open the page in tab B, open another order there from *All orders*, change nothing, and close B. In A, press *Dismiss*, delete six orders, confirm the new order, and reload.

**The right answer.** README.md says that "deleting orders makes room", and that opening an order isn't a change. So the deletions and the confirmed order are saved, as they are when B is left out. If they can't be, the page should say so, and what to do.

**What it did.** A saved nothing more, and said nothing. After the reload, the six were back, and the confirmed order was gone. It's the same if two orders are deleted in B to make room: there's then room, but A still saves nothing, and doesn't show B's deletions.

### Bug 3: with 1,000 orders, moving to another window can lose an entry

**Input.** Save 1,000 drafts, and have the page open twice. In one, type 20 over the discount of 10, and don't press Enter. Move the focus to the other, and press *Confirm the order* there within a tenth of a second. With two windows side by side, one click does both.

**The right answer.** The discount counts on leaving the field, so the order is confirmed at $570.18, as it is with 300 or 600 orders. Or else confirming is turned down, because another tab has changed the order. README.md allows a change to be lost only when two saves are "within a few milliseconds".

**What it did.** The order was confirmed at 10% and $639.83, and the 20 was gone, with no message in either tab. That happened three times out of three, with the saves 89 to 147 ms apart. With 2,400 orders, one of two clicks 0.3 seconds apart was lost, two times out of three.

A browser with no screen doesn't move the focus between windows, so this was seen by switching tabs, and in two windows with a script taking the focus from the field.

### For the owner to decide

Each starts from the opening example, on January 8.

1. **What's printed doesn't say whether it has been confirmed.** A draft's sheet is word for word the confirmed one's, and so is that of a revision that's under way. Confirm, revise the discount to 25%, and the sheet says "Revision 1, dated Fri, Jan 8, 2027", with $535.36. Discard that, revise to 15% and confirm, and the same heading has $605.00. A customer who was sent both can't tell which stands.
2. **The agent is told of charging too much, but not of charging too little.** Confirm, mark all four parcels on January 22, and revise the tax rate from 7% to 10%. The total stays $639.83, where a draft's is $657.41. The page shows a rate of 10 beside the tax for 7, and nothing says that $17.58 is missing.
3. **A tax rate can have only three decimals.** 7.3125 is turned down with "Enter a percentage from 0 to 100, such as 8.25", which doesn't say what's wrong. README.md doesn't give that limit.
4. **A click is dropped if ending an entry moves its button.** Type 50 as the turntable's quantity, and click *Remove Coffee mug*. The quantity is taken, the rows move, and the mugs stay. So it is with *Cancel* in a sorted table of deliveries. No click landed on the wrong row.

### What was tried, and held

- **Revisions that change nothing.** 600 drawn orders were confirmed, had their due parcels marked on one of five days, and were revised. None listed a change, gained or lost a parcel, or gave a warning. In three, an odd cent moved between unshipped parcels.
- **Leaving and coming back.** Back, with and without the browser's cache of pages, and a frozen tab, each after another tab's work. Closing a tab or the browser with an entry half typed, a clock that's put back, and one damaged order among good ones.
- **Entries.** The calendar picker by its keys, with Escape and in a sorted table. The form for a new delivery, the product search, Japanese input, control characters in a name, and a held Enter key. Seven other browser languages, including Thai, Persian and Arabic.
- **What the customer gets.** PDFs of a revision in dark mode, and of 61 parcels on seven pages. *Copy*, *Download*, and selecting the text by hand.
- **Many orders.** Finding one among 250 by accents, apostrophes or part of a reference. Typing an address with up to 2,400 orders, and using a second tab a second later.

Not tried: a real printer or phone, and any browser but Chromium.
