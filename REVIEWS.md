# Reviews

## 2027-01-09, at b0b516e
Two bugs, both on the answer pad. I found no wrong figure, and no way for staff to see a cost.

### Bugs
**1. Answers that fail while the tab is out of sight are lost, and never named.**
- Input: staff open a mug with no answers. With the network down they tap $5, $8 and $10, and the pad says "Saving: $5.00, $8.00, $10.00". They switch to another tab. Three minutes later the mug's tab is closed without being looked at again. They open the mug once the network is back.
- Right answer: that page names all three, as it does if the tab is closed while they're on their way. NOTES.md says "Staff are told of any answer that wasn't counted". README.md says that they're told by name, closed tabs included, unless the browser crashes or allows no storage. NOTES.md promises the next page a name only within 10 seconds of the notice, but here nobody could have seen one.
- What it did: nothing was saved, and the page said only "Your last change wasn't saved before you left." That gives no sample and no amount, and speaks of one change where three were lost. Seen in Chromium on the built server, and in a scene (`tab.hide(); wait(5m); tab.close()`).

**2. One-tap prices are cut off if the currency is written with letters.**
- Input: choose Swiss francs, and report 9.90, 10, 12.50, 14.90, 15, 19.90, 20 and 24.90 for a sample. Open it afresh at 360 by 740, and at 1,280 by 800.
- Right answer: all eight prices can be read, inside the pad. NOTES.md says that on a phone all of the pad can be used, and staff can't choose a price that they can't read.
- What it did: the buttons for 14.90 and 24.90 read "CHF 1" and "CHF 2", with the last digit cut too. At 360 they run off the screen, and the page is 405 wide, as it is at 390. At 1,280 the rest of each is under the staircase's card.
- The same answers overflow the pad in US dollars in a British browser ("US$14.90"), and in Canadian dollars in an American or French Canadian one ("CA$14.90"). With a plain $, £ or € they fit, and so do francs at 820 wide.

### For the owner to decide
Each of these follows NOTES.md or a gap that README.md names. I tried each one.
- **Staff can be steered away from a sample that the buyer needs answers for.** With 200 answers of $10, 4 of $300 and a unit cost of $8, neither staff's card nor its place says that more are needed, though the buyer's best price rests on 4 visitors. This is the open question in NOTES.md, and both of its examples behave as it says.
- **A profit can come with an order of none.** With a setup cost of $100, a unit cost of $200, an audience of 25, one answer of $900 and 59 of no interest, sales are 0.42. Profit shows "How many to order 0" beside a profit of $191.66, with the usual caution. Ordering none would lose the $100.
- **On a phone, notices of lost answers hide the buttons for entering them again.** At 360 by 740, six notices lie over the one-tap prices, and hide six of the eight. Staff have to scroll, or dismiss the only record of the amounts.
- **If the browser's storage is full, a reload loses answers with no notice at all.** Of three taps on a slow network, one was saved, and the next page said nothing.
- You've already settled these three. A buyer who didn't sign out still shows the profits 29 days later. A $10 that's on its way when the currency changes is saved as £10. A disabled buyer's waiting invitation as staff still works, and lets its holder report answers.

### What I tried, and found sound
- **Figures:** 200 random samples, with ties, quotes and amounts up to the limits. Profit's headline, ranges, "Price by price" and "Try a price" in Chromium all matched a separate model in exact fractions.
- **Typing:** prices at and past each limit, commas and points in English, German and French browsers, and names that look like formulas or have quotes and line breaks, in the spreadsheet.
- **Doing it twice:** a held Enter key, a double tap whose second half lands on the pad after a dialog or a card, one request sent 16 times at once, and adding a sample again after a lost reply.
- **Two people at once:** edits that clash, a deletion while an answer arrives, and a sample that's put away while staff are asked to confirm an amount.
- **Privacy:** a stranger, staff, and a demoted or disabled buyer with a screen open. Also Back after signing out, signing out offline, staff reusing a buyer's request key, inviting an address that has an account, and restarting with a demoted buyer's ADMIN_EMAIL.
- **Storage:** about 2,900 different answers from eight tills, all there after the server was killed. With its data file cut in half, the server refused to start and said why.
