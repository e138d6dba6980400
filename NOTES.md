# Notes

## Open questions
None.

## Rules that always hold
Who may see and do what:
- Someone who isn't signed in sees nothing of the shop. Nobody joins without the buyer's invitation.
- Staff see every sample, its answers and its staircase, and report answers.
- The audience is as secret as the costs. Only the buyer sees either, or anything worked out from them: profits, best prices, break-even ranges, and even that every answer is below the unit cost.
- A sample's quote, which is its minimum order and price breaks, is part of its costs. Staff learn nothing of a quote or an order, not even that a sample has a minimum or breaks.
- No cost is ever on the counter screen or beside the pad. A typed cost, audience or quote is shown only on its own form's screen, and is never stored on the device.
- No waiting invitation to be a buyer outlasts the removal of a buyer who had joined.
- Only the buyer adds, changes or deletes a sample or its costs, or manages people. The buyer can do all that staff can.
- There may be several buyers, and each sees every cost. There's no other kind of admin, since whoever gives out roles could give themselves the costs.

Answers:
- An answer is the most that one visitor would pay, or no interest at all. It's counted once, even if the page has to send it again.
- Two visitors who give the same answer are both counted. An answer that wasn't counted, or may not have been, is named to whoever reported it, where they can read it.
- An answer is saved under the name of whoever reported it, and only while its sample is on the counter.
- Nobody rewrites an answer. Staff can remove their own while the sample is on the counter, and the buyer can remove any.
- Every sample has costs, and no costs or answers outlive their sample.

Figures:
- A visitor counts as buying at every price up to and including their answer, so the staircase never rises.
- Uninterested visitors buy at no price, and stay in the total.
- Estimated sales are audience × visitors who would buy ÷ visitors asked.
- An order pays one unit cost on every item: that of the last break that it reaches, or else the sample's own.
- The order is at least the sales and at least the minimum, even at a price where nobody would buy. No such order costs less than the one that's chosen, and equal costs favor the smaller.
- An order that's rounded up onto a break keeps the cost that it had before rounding. With 99.6 sales, a unit cost of $10 and a break of 100 at $9.99, it's shown as 100 at $10.00.
- Estimated profit is sales × price − the whole order's cost − setup cost. Sales keep their fraction in this, and so does an order that equals them.
- No price earns more than the one that's named, not even a price at which nobody would buy. Equal profits favor the lower price.
- A price is named unless every answer is below the quote's lowest unit cost, or selling nothing would do better than every price that sells. A named price can be below the unit cost.
- A price is in a break-even range exactly when somebody would buy at it and its profit is zero or more. There can be several ranges. They run from low to high, and only a loss splits two.
- Every price on the pad and along a chart can be read whole, in every currency, from 360 wide up.

The counter screen:
- A sample on the counter always has the badge "Needs more answers" while fewer than 30 visitors have been asked, and one that's off the counter never has it.
- Every sample has exactly one card, and no card without the badge comes before one with it.
- The badges and the order that staff see depend on no costs.

## Other rules
- From 30 visitors on, a sample on the counter has the badge for the buyer exactly when it has it on Compare. For staff, it has it when it would on Compare if the sample cost nothing, which is when 1 to 4 visitors would buy at the price that brings in the most. So either can have the badge without the other, and staff may not be shown that the buyer needs more answers.
- Cards with the badge and those without each stay newest first. The badge and the order are as up to date as the card's count of visitors asked. The cards reorder at once, so a tap just afterward may open another sample.
- The top bar, with all of the navigation and Sign out, fits at every width from 360 up. A name that's too long for it is cut short, and on a tablet the buyer's links have no icons.
- Prices are compared by their exact profit. A profit is then shown rounded down to the cent, so a loss never looks like breaking even. Sales are shown to the nearest whole item, with a half rounded up, and so is an order. So sales of under half an item show an order of 0, beside the profit on that fraction. "Unsold" is the order as shown less the sales as shown. What's paid up front is the order as shown, at its unit cost, plus the setup cost.
- A price that loses money isn't called the best. It's shown as the smallest loss.
- If visitors have answered with prices and no price is named, every answer is below the sample's own unit cost. Profit says so, gives that cost and the highest answer, and says that the sample breaks even at no price. It keeps the staircase and the caution, and has no other figures, profit chart or "Try a price". Compare and the spreadsheet give no price, sales, order or profit.
- While "Try a price" holds something that isn't a price, it says so and what a price looks like, and there are no sums, and no reading or mark on either chart. Pointing at a chart still shows that price's, and clicking one puts its price in the box. An empty box shows the best price. What's typed there isn't saved, and gets no notice when it goes.
- A quote may have a minimum order and up to five breaks. Quantities are whole numbers from 1 to 100,000,000, and a break's cost has the limits of any unit cost. Each break needs a larger quantity than the minimum and the break before it, and a lower cost than every unit cost before it.
- If a break is out of order or half filled in, the form says which and why, keeps what was typed, and saves nothing. A break that's left wholly blank is dropped.
- If a sample's form can't keep what was typed, a notice says so without the figures, and stays until it's dismissed. From when such a form is opened until the page is reloaded, no other lost typing is quoted either. A reload empties the form with no notice.
- Unsold items bring in nothing, and there's no tax.
- The sums under "Try a price" add up to the profit shown. The margin on all sales is rounded down to the cent, and the unsold stock's cost is rounded whichever way makes them add up.
- The profit chart takes in the named price and every range. It leaves out the lowest step's prices that are below its order's unit cost, apart from that step's own.
- A chart with no room for all the prices along its bottom shows every second or third, and always at least two.
- On a phone, all the figures of "Price by price" can be read without scrolling sideways.
- The spreadsheet ends with minimum_order, price_breaks, order, order_unit_cost and unsold. Breaks are written as "250 at 4.00 and 500 at 2.20".
- An answer of 0 isn't a price. It's refused, and staff are pointed to "No interest".
- A price is from 0.01 to 100,000, a unit cost from 0 to 100,000, a setup cost from 0 to 10,000,000, and an audience from 1 to 100,000,000.
- The shop has one currency, which starts as US dollars. The buyer can change it only while no answer is saved, and costs aren't converted. An answer that's on its way when it changes keeps its number, so $10 is saved as £10.
- The one-tap prices are a sample's eight commonest answers, made up with round prices. They stay put while someone has them on screen. They're four to a row, or fewer if they're long, which makes the pad taller.
- The pad takes the next answer while earlier ones are being saved, and lists those. A notice of one that failed names it, and stays until it's dismissed or the page is reloaded.
- Undo takes back the last answer that was entered, and is offered only once that one is saved. If it fails, a notice says which answer is still counted.
- On a phone, notices are at the top, over the app's name. The navigation, Sign out, Undo and all of the pad can be used together, with nothing to dismiss first. Any further notices go below the first, over the page, and many may lie over the pad.
- If the page is left while an answer or an Undo is on its way, that account's next page on the device names it. So it does until a notice of one has been dismissed, or has been in plain view for 10 seconds in all on one page. Other accounts aren't shown it. The answer's amount and the sample's name stay on the device until then. If the browser's storage is off or full, the next page names nothing.
- A notice isn't in plain view while its tab is hidden, any dialog is open or the page is signing out, nor while part of it is off the window or under a message at the foot. The next page is the next that's loaded, so a tab that was already open has to be reloaded.
- The same tap after one that's in doubt is another visitor. Staff are told to look under Answers before they report the first again.
- A double click, or the same button pressed again by finger or key within half a second, counts once, and staff are told so. That's for the pad alone, so two quick presses on "Remove break 1" may remove two breaks.
- Once three visitors have named a price, a typed amount of over three times the highest is questioned before it's saved.
- The buyer is cautioned while fewer than 5 visitors would buy at the best price, or from 1 to 29 have been asked, even if none was interested. If none was, the caution is the badge on Compare and the counter, and Profit says only "Nothing to estimate yet". The spreadsheet has no cautions.
- A buyer stays signed in for 30 days, or until they sign out.
- There's no limit on waiting invitations, since a buyer is trusted.
- When a buyer who has joined is disabled or made staff, the same change withdraws every unaccepted invitation whose role is buyer, whoever sent it. An invitation that's disabled goes too. Making a disabled buyer staff also withdraws them, but disabling someone who is already disabled withdraws nothing.
- The buyer who made that change gets a notice of each address that was withdrawn. It stays until it's dismissed or the page is reloaded.
