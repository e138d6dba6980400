# Notes

## Rules that always hold
Who may see and do what:
- Someone who isn't signed in sees nothing of the shop. Nobody joins without the buyer's invitation.
- Staff see every sample, its answers and its staircase, and report answers. The buyer can do all that too, and alone adds, changes or deletes a sample or its costs, sets the currency or manages people.
- A sample's costs include its audience and its quote, which is its minimum order and price breaks. Only the buyer sees them or anything worked out from them, even that there's a quote, or that every answer is below the unit cost. So the badges and the order of cards that staff see depend on no costs.
- No cost is ever on the counter screen or beside the pad. A typed cost is shown only on its own form's screen, and is never stored on the device.
- There may be several buyers, and each sees every cost. They can demote or disable each other, but not themselves. There's no other kind of admin, since whoever gives out roles could give themselves the costs.
- No waiting invitation to be a buyer outlasts the removal of a buyer who had joined.

Answers:
- An answer is the most that one visitor would pay, or no interest at all. It's counted once, even if the page has to send it again, and two visitors who give the same answer are both counted.
- An answer or an Undo that wasn't saved, or may not have been, is named to whoever made it, where they can read it.
- An answer is saved under its reporter's name, and only while its sample is on the counter. Nobody rewrites one. Staff can remove their own while the sample is on the counter, and the buyer can remove any.
- Every sample has costs, and no costs or answers outlive their sample.

Figures:
- A visitor buys at every price up to and including their answer, and the uninterested stay in the total. Estimated sales are audience × visitors who would buy ÷ visitors asked.
- An order pays one unit cost on every item: that of the last break that it reaches, or else the sample's own. It's at least the sales and the minimum, even at a price where nobody would buy. No such order costs less than the one that's chosen, and equal costs favor the smaller.
- Estimated profit is sales × price − the whole order's cost − setup cost. Unsold items bring in nothing, and there's no tax.
- No price earns more than the one that's named, not even one at which nobody would buy, and equal profits favor the lower price. A price is named unless every answer is below the lowest unit cost, or selling nothing would do better than every price that sells. A named price can be below the unit cost.
- A price is in a break-even range exactly when somebody would buy at it and its profit is zero or more. The ranges run from low to high, and only a loss splits two.

Screens:
- Every sample has exactly one card on the counter screen, and no card without the badge "Needs more answers" comes before one with it.
- From 360 wide up, every price on the pad and along a chart can be read whole in every currency, and the top bar fits, with all of the navigation and Sign out.

## Other rules
Amounts and samples:
- A price is from 0.01 to 100,000, a unit cost from 0 to 100,000, a setup cost from 0 to 10,000,000, and an audience from 1 to 100,000,000. An answer of 0 is refused, and staff are pointed to "No interest".
- A quote may have a minimum order and up to five breaks. Quantities are whole numbers from 1 to 100,000,000, and a break's cost is a unit cost. Each break needs a larger quantity than the minimum and the break before it, and a lower cost than every unit cost before it. If one is out of order or half filled in, the form says which and why, keeps what was typed, and saves nothing. One that's wholly blank is dropped.
- The shop has one currency, which starts as US dollars. It can change only while no answer is saved, and costs aren't converted. An answer that's on its way keeps its number, so $10 is saved as £10.
- A new sample is on the counter. Putting one away or back keeps its costs and answers, and editing it doesn't move it. A sample isn't deleted if its answers have changed since the buyer saw it.
- If a sample's form can't keep what was typed, a notice says so without the figures, and stays until it's dismissed. From when such a form is opened until the page is reloaded, no other lost typing is quoted either. A reload empties the form with no notice.

The pad:
- The one-tap prices are a sample's eight commonest answers, made up with round prices. They stay put while someone has them on screen. They're four to a row, or fewer if they're long, which makes the pad taller.
- The pad takes the next answer while earlier ones are being saved, and lists those. Undo takes back the last answer that was entered, and is offered only once that one is saved.
- A double click, or the same button pressed again by finger or key within half a second, counts once, and staff are told so. That's for the pad alone, so two quick presses on "Remove break 1" may remove two breaks.
- Once three visitors have named a price, a typed amount of over three times the highest is questioned before it's saved.
- **Lost answers.** If an answer or an Undo fails, or is on its way when the page is left, a notice gives its amount and its sample. The notice stays on its page until it's dismissed. It's kept on the device, and comes back on each page that the same account loads there, until it has been dismissed, or has been in plain view for 10 seconds in all on one page.
  - It isn't in plain view while its tab is hidden, any dialog is open or the page is signing out, nor while part of it is off the window or under a message at the foot.
  - Other accounts aren't shown it, and a tab that was already open has to be reloaded. If the browser's storage is off or full, or the browser crashes, the next page may name nothing.
  - The same tap after one that's in doubt is another visitor, so staff are told to look under Answers before they report the first again.
- On a phone, notices are at the top, over the app's name. The navigation, Sign out, Undo and all of the pad can be used together, with nothing to dismiss first. Any further notices go below the first, and many may lie over the pad.

Demand and profit:
- "Half would pay" is the highest price at which at least half of all who were asked would buy.
- **Rounding.** Sales keep their fraction, and orders, prices and ranges are chosen on the exact figures. A profit is then shown rounded down to the cent, so a loss never looks like breaking even. Sales and the order are shown to the nearest item, with a half rounded up.
  - So sales of under half an item show an order of 0, beside the profit on that fraction. An order that's rounded up onto a break keeps the cost that it had, so with 99.6 sales, a unit cost of $10 and a break of 100 at $9.99, it's shown as 100 at $10.00.
  - "Left unsold" is the order less the sales, and "Paid up front" is the order at its unit cost plus the setup cost, all as shown.
  - The sums under "Try a price" add up to the profit shown. The margin on all sales is rounded down to the cent, and the unsold stock's cost whichever way makes them add up.
- **Too few answers.** The buyer is cautioned while 1 to 29 visitors have been asked, or fewer than 5 would buy at the named price. Compare shows that as the badge, and the spreadsheet leaves it out. Profit gives it in words, but says only "Nothing to estimate yet" if nobody was interested.
  - On the counter screen a sample also has the badge before anyone is asked, and never has it while it's off the counter.
  - Staff's badge goes by the price that would be named if the sample cost nothing. So from 30 visitors on, either can have the badge without the other, and staff may not be shown that the buyer needs more answers.
  - The cards with the badge, and those without, are each newest first. They reorder as soon as a card's count changes, so a tap just afterward may open another sample.
- A named price that loses money isn't called the best. It's shown as the smallest loss.
- If visitors have answered with prices and none is named, Profit says that every answer is below the unit cost, gives that cost and the highest answer, and says that the sample breaks even at no price. It has the staircase and the caution, and nothing else. Compare and the spreadsheet give no price, sales, order or profit.
- While "Try a price" holds something that isn't a price, it says so and what a price looks like, and there are no sums, and no reading or mark on either chart. Pointing at a chart still shows that price's, and clicking one puts its price in the box. An empty box shows the named price. What's typed there isn't saved, and gets no notice when it goes.
- The profit chart takes in the named price and every range. It leaves out the lowest step's prices that are below its order's unit cost, apart from that step's own.
- The spreadsheet ends with minimum_order, price_breaks, order, order_unit_cost and unsold. Breaks are written as "250 at 4.00 and 500 at 2.20".

Narrow screens:
- A chart with no room for all the prices along its bottom shows every second or third, and always at least two. All the figures of "Price by price" can be read without scrolling sideways.
- A name that's too long for the top bar is cut short, and on a tablet the buyer's links have no icons.

People:
- When a buyer who has joined is disabled or made staff, the same change withdraws every unaccepted invitation to be a buyer, whoever sent it, and even if it's disabled. Making a disabled buyer staff withdraws them too, but disabling someone who is already disabled doesn't. Whoever made the change gets a notice of each address, which stays until it's dismissed or the page is reloaded.
- There's no limit on waiting invitations, since a buyer is trusted.
