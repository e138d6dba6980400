# Reviews
The four bugs below have been fixed, and so have the typed costs that followed the buyer to the counter. The owner has settled the other questions, and NOTES.md gives each limit.

## 2027-01-09, at b0b516e
Two bugs, both on the answer pad. I found no wrong figure, and no way for staff to see a cost.

### Bugs
**1. Answers that fail while the tab is out of sight are lost, and never named.**
- Input: staff open a mug with no answers. With the network down they tap $5, $8 and $10, and the pad says "Saving: $5.00, $8.00, $10.00". They switch to another tab. Three minutes later the mug's tab is closed without being looked at again. They open the mug once the network is back.
- Right answer: that page names all three, as it does if the tab is closed while they're on their way. NOTES.md says "Staff are told of any answer that wasn't counted". README.md says that they're told by name, closed tabs included, unless the browser crashes or allows no storage. NOTES.md promises the next page a name only within 10 seconds of the notice, but here nobody could have seen one.
- What it did: nothing was saved, and the page said only "Your last change wasn't saved before you left." That gives no sample and no amount, and speaks of one change where three were lost. Seen in Chromium on the built server, and in a scene (`tab.hide(); wait(5m); tab.close()`).

**2. One-tap prices are cut off if the currency is written with letters.**
- Input: choose Swiss francs, and report 9.90, 10, 12.50, 14.90, 15, 19.90, 20 and 24.90 for a sample. Open it afresh at 360 by 740, and at 1,280 by 800.
- Right answer: all eight prices can be read, inside the pad. NOTES.md says that on a phone all of the pad can be used, and staff can't choose a price that they can't read.
- What it did: the buttons for 14.90 and 24.90 read "CHF 1" and "CHF 2", with the last digit cut too. At 360 they run off the screen, and the page is 405 wide, as it is at 390. At 1,280 the rest of each is under the staircase's card.
- The same answers overflow the pad in US dollars in a British browser ("US$14.90"), and in Canadian dollars in an American or French Canadian one ("CA$14.90"). With a plain $, £ or € they fit, and so do francs at 820 wide.

### For the owner to decide
Each of these follows NOTES.md or a gap that README.md names. I tried each one.
- **Staff can be steered away from a sample that the buyer needs answers for.** With 200 answers of $10, 4 of $300 and a unit cost of $8, neither staff's card nor its place says that more are needed, though the buyer's best price rests on 4 visitors. This is the open question in NOTES.md, and both of its examples behave as it says.
- **A profit can come with an order of none.** With a setup cost of $100, a unit cost of $200, an audience of 25, one answer of $900 and 59 of no interest, sales are 0.42. Profit shows "How many to order 0" beside a profit of $191.66, with the usual caution. Ordering none would lose the $100.
- **On a phone, notices of lost answers hide the buttons for entering them again.** At 360 by 740, six notices lie over the one-tap prices, and hide six of the eight. Staff have to scroll, or dismiss the only record of the amounts.
- **If the browser's storage is full, a reload loses answers with no notice at all.** Of three taps on a slow network, one was saved, and the next page said nothing.
- You've already settled these three. A buyer who didn't sign out still shows the profits 29 days later. A $10 that's on its way when the currency changes is saved as £10. A disabled buyer's waiting invitation as staff still works, and lets its holder report answers.

### What I tried, and found sound
- **Figures:** 200 random samples, with ties, quotes and amounts up to the limits. Profit's headline, ranges, "Price by price" and "Try a price" in Chromium all matched a separate model in exact fractions.
- **Typing:** prices at and past each limit, commas and points in English, German and French browsers, and names that look like formulas or have quotes and line breaks, in the spreadsheet.
- **Doing it twice:** a held Enter key, a double tap whose second half lands on the pad after a dialog or a card, one request sent 16 times at once, and adding a sample again after a lost reply.
- **Two people at once:** edits that clash, a deletion while an answer arrives, and a sample that's put away while staff are asked to confirm an amount.
- **Privacy:** a stranger, staff, and a demoted or disabled buyer with a screen open. Also Back after signing out, signing out offline, staff reusing a buyer's request key, inviting an address that has an account, and restarting with a demoted buyer's ADMIN_EMAIL.
- **Storage:** about 2,900 different answers from eight tills, all there after the server was killed. With its data file cut in half, the server refused to start and said why.

## 2027-01-09, a second look, at ac2172e
The code is as it was for the review above, so its two bugs are still open. I looked where it didn't, and found two more. Each resembles one of those, but is on another screen and needs other input. I found no way for staff to see a cost. All of this was on the built server, and the pages were in Chromium.

### Bugs
**3. Answers that are refused because the session has ended can be lost without ever being named.**
- Input: Ann opens a mug with no answers on the till. While its network is down for a few seconds, she taps $10, $15 and No interest, and her password is changed on another device. The network comes back, and the till shows "Your session has ended". After 15 seconds she presses "Start again", and signs in.
- Right answer: she's told of all three by name, as she is if she presses "Start again" after 2 seconds, or signs straight in. NOTES.md says "Staff are told of any answer that wasn't counted", and README.md excepts only a crash or a browser with no storage. NOTES.md's 10 seconds run from a notice, but none could be seen, though the tab was in front of her throughout.
- What it did: nothing was saved. For those 15 seconds the only notice was "Please sign in.", and once she had signed in, it was "Your last change wasn't saved before you left." No sample or amount was ever shown.
- It's the same if she presses "Forgot your password?", or if a colleague signs in at that dialog and she signs in after them. The colleague is told nothing either.

**4. On a phone, the charts' prices are printed over each other if the currency is written with letters.** This is minor, since the captions and "Price by price" still give the figures.
- Input: choose Swiss francs. Add a sample with a setup cost of 2,500, a unit cost of 18 and an audience of 4,000, and report 40, 60, 80, 100 and no interest. Open Demand and Profit at 360 by 740.
- Right answer: each price along the bottom can be read, as it can with a plain $ or €. README.md says that the charts fit a phone, and a staircase says little without its prices.
- What it did: the labels run together, and one's "CHF" covers the last digit of the one before. They overlap by up to 12 pixels on Profit's two charts and 10 on Demand's, and by 7 and 5 at 390 wide.
- Answers of 10, 10, 15, 20 and 25 overlap too, at 360 in francs. So do the first answers in "US$" in a British browser, and in "CA$" in an American one.

### For the owner to decide
I tried each of these. No rule plainly forbids them.
- **A tap can open the wrong sample just after the cards are reordered.** Vase has 29 answers and is above Tote. A colleague reports its 30th, and 0.3 seconds later a finger that was aimed at Vase opens Tote, with no notice. Only the heading and its picture say so, and the next answer would go to the tote.
- **Profit gives no verdict and no caution if nobody was interested.** After 3 answers of no interest, and after 100, it says only "Nothing to estimate yet". Compare has the badge for the first, and says "At no price" for both. NOTES.md promises a caution "even if none was interested", but doesn't say where.
- **Costs that were typed can follow the buyer to the counter.** Fill in a new sample with a price break, follow the form's link to the shop's currency, and go Back. The form is empty, and a notice quotes it: "Vase | 777 | 6.66 | 400 | 250". That's still there on the counter screen, where a visitor may be looking on. It goes at a sign-out, or when the session ends.
- **A double press on "Remove break 1" can remove two breaks.** Two presses of Enter did, 0.15 seconds apart, and so did two taps 0.45 seconds apart. Quicker taps remove one. The form shows it, and nothing is lost until Save. NOTES.md's half-second rule may be meant only for the pad.

### What I tried, and found sound
- **The pad:** identical answers that fail together are each named. Leaving while an answer or an Undo is on its way raises no false warning. A double tap on Undo takes back one. On a slow first load the buttons are grayed out until they work.
- **Answers:** the right one is removed when others arrive during the question. If they push it off the table's page, the question closes and nothing is removed. Offline, the list doesn't claim to be empty.
- **The buyer's screens:** saving a quote unchanged and typing prices in ten more locales, two buyers changing the same breaks, Back after Cancel or after adding, sorting Compare by four of its columns, and the layout at 360 and on a tablet, with small and large amounts.
- **Accounts:** links after a withdrawal, a disabling, a change of password and a restart. Also odd addresses, a mail relay that's down and comes back, ADMIN_EMAIL set to a staff address, and a session that ends with costs on the screen.
- **The shop's setup:** plain HTTP under a local name, and a till whose clock is 400 days fast or slow. Upgrading from the release before quotes kept the figures and an open pad's next answer, and an open edit form couldn't erase a new quote. That release then refused the data, and left it whole.
- **Size:** with 301 samples, 65,000 answers and seven screens open, a tap was saved in under 0.1 seconds, and Profit followed a sample of 5,000 answers in 0.2.
- **Not tried:** backups, since this toolchain comes without the tool for out/backup.
