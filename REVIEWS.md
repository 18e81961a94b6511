# Reviews

Since mended, by the owner's ticket: the first review's bug and its point 2, and the second's points 2, 3 and 6. The owner has left the other points as they are.

## 2027-01-08, of e8529a8

**Tried in Chromium,** on the built page: double clicks on each kind of errand at desktop and phone widths, the keys, two windows at once, going Back to a stale tab, full storage, the books' search and filters across a new season, and the report.

**Tried on the rules:** 120 seasons of random counts, transfers and orders. Each replayed exactly, booked in every order that was paid for, and kept every shelf at zero or more. Forty seasons of counts and transfers gave the same profit as they did before "Order now".

To reach a season below, put `{"seed":3,"now":420}` or the like under `stock-watch` in the browser's local storage, and reload. Hour 120 is Monday of week 3 at 06:00, and a day has 12 hours.

### Bugs

One, and it's small. No stock or money was found to be wrong.

1. **A count in a second window can turn the clock back and dismiss the first window's deputy.**
   - *Input:* open `{"seed":4,"now":300}` in two windows. In the first, choose "Let my deputy act" and 12×. In the second, open Flux paste's sheet. Press Play in the first, and about two seconds later press Count in the second.
   - *Right answer:* the count joins the season, and the first window keeps its hour, its deputy and its peek. README.md says that tabs share one season, and that it's a new season or a reload that turns those off.
   - *What it did:* in 5 tries of 30, the first window went from Tuesday 07:00 back to 06:00, or from 08:00 to 07:00, and changed to "Pause for me", with no message. With a peek on, from hour 420, the peek went off too in 8 tries of 40. The count itself was always kept.

### For the owner to decide

Each of these follows a stated rule or gap, but could mislead or cost the manager.

1. **"Mostly thanks to" can name a count that brought no stock, and pass over the one that did.** In the first season, count Fill valve and order it at 06:00 on Wednesday of week 5, and again on Wednesday of week 6. Both counts write off 22. The first order's only carton never comes, and the second's does. Owen's sale on Tuesday of week 7 at 07:00, and the next five, are thanks to "The count on Wed wk 5". Your rule of thumb allows that, but the ticket says that it names the count that led to the order.
2. **A sale that her order alone saved is called "A knock-on effect".** In seed 2, order Solder reel on Monday of week 3 at 08:00, and do nothing else. Kwame's £61.90 sale on Wednesday at 16:00 gets those words. The ticket forbids naming an order, but doesn't say what to write.
3. **A count can blame the wrong bin, or let off the right one,** if that bin has slipped since the walk-out. That's your rule for counts, and it's rare: 3 of the 1,935 leads that the deputy solved in 100 seasons blamed the wrong bin.
   - At `{"seed":3,"now":420}`, count Solvent cement. Four leads are "Solved" by it, though all four plumbers lacked only 40 mm bend, which is still bare.
   - At `{"seed":2,"now":372}`, count 22 mm elbow. Kwame's lead from Friday of week 6 goes cold, though that's the bin that he found short.
4. **A short delivery is an empty one.** All 3,569 supplier's deliveries in 40 random seasons were of one carton. So about one £3 order in fourteen brings nothing, as in the ticket's case 5. The guide's paragraph on "Order now" doesn't say so.
5. **The order of two presses decides whether she can have both a van and an order.** Count Solder reel on the first morning. Order and then Transfer both go through, but after Transfer the order says "Already on order". The ticket would allow it, and README.md explains why it's refused.
6. **The P key dismisses the deputy if it's pressed straight after choosing him.** The menu still has the focus, so P picks "Pause for me" and Play doesn't start. That's how a browser's menus work, but the guide lists P as "Play or pause".

## 2027-01-08, second review, of afc0ced

**No bug found.** This review looked where the one above didn't, and didn't retry that one's bug.

**Tried in Chromium:**

- *Stale figures:* 11 seasons of random play. At 103 points the page showed just what it showed after a reload, apart from its toasts.
- *The books:* on the released site, 8 seasons of random errands, reading every page of five books and of all 24 ledgers. The saved sales, the fees and the report added up, and so did each record and shelf. The ticket's cases 4 and 6 held there.
- *Saves:* cut short, empty, out of range, with a negative or huge seed, two bad ones in a row, and storage switched off. The page warned of each that it couldn't read or write, and kept a copy of each bad one.
- *Accidents:* keys while a sheet or a question is open, typing a search during Play, and double clicks on a bin, on Close and on starting again. None spent money or lost a season. A new season in a second window, while the first played at 12×, held in 30 tries of 30.
- *The rest:* hidden columns, a filter whose last row goes, a late page of a book across a restart, small phones, and a processor four times slower.

**Tried on the rules:** 300 seasons each for the deputy, the rota and a manager who does nothing. None panicked. The deputy always made a profit, and the rota never beat him.

### For the owner to decide

None of these breaks a stated rule. Reach a season as the review above says.

1. **A screen reader isn't given an errand's fee, or why it's disabled, in the button's name.** On the first morning, open Solder reel's sheet. The button that shows "Enough on record" is named just "Order Solder reel", and the one that shows "Transfer 15 urgently · £15" just "Transfer Solder reel". Neither has a description. This is from Chromium's accessibility tree, and wasn't tried with a real screen reader.
2. **"The twin lacked" leaves out a sale that lacked two fittings.** Let the deputy play all of `{"seed":2}`. The filter's "Solder reel" has 4 saved sales, though the twin lacked solder in 9. The other 5 are under a choice of their own, "15 mm coupler, Solder reel". In 300 of the deputy's seasons, 7% of saved sales lacked more than one fitting.
3. **A search for a day brings up other days.** At `{"seed":4,"now":480}`, search Every plumber for "Mon wk 1". Twelve plumbers came that day, but it finds 75, and the whole first page is from week 8. Each word is matched by itself, so the 1 also matches a time or a price.
4. **The deputy sends his two vans in shelf order, whatever the need.** In `{"seed":9}`, switch him on. They go to 15 mm elbow, with 2 left, and 22 mm coupler, with 1. Isolating valve, which he has just found bare, gets none, and Hamish walks away for it at 16:00. He passed over a record of zero for one above zero 39 times in 300 seasons.
5. **"Secretly empty" leaves out a bin with too little for any plumber.** At `{"seed":0,"now":480}`, the report says "You leave 5 bins secretly empty". It omits 15 mm coupler, which has 1 on the shelf and 57 on record, though nobody asks for fewer than 2. Dev walked away for it that morning. There were 221 such bins at the end of 300 idle seasons.
6. **A silent bin's row keeps its warning and its old record after a count.** In the first season, count the three listed bins, skip to Thursday, and count 15 mm coupler. Its row still says "Suspiciously silent" and "with 44 on record", just above "Found 39". The list is meant to stand all day, but a suspect's row does change.
7. **The top bar is too wide for a phone of 320 pixels.** It needs 332, and the guide's button hangs over its edge.
