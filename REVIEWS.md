# Reviews

## 2027-01-08, at 9a40edc

**No bug was found.** Everything below was tried on the built site, in Chromium.

### What was tried

- 2,222 random moves on 101 orders of all four kinds, against a separate model of the rules. The
  moves were words, wipes, hints, reloads, handing over and sending. Colors, figures, stars, links
  and refusals all agreed, and every hint that was followed led on without overheating a letter.
- Sending twelve words and thirteen, a friend's link cut at every point, and 40 odd or made-up
  links, one of them with 100,001 words.
- Two tabs on one piece, Back to an older copy of the page, twelve kinds of damaged save, full
  storage, a bar of 2,001 words, and a browser that refuses to copy, which the page reports.
- Double clicks and taps on Try again, Next order and Hand it over, at twelve window sizes. Marking
  by keys, odd text in the field, and four languages and time zones.
- The word list's files were read through, and no misspelling was noticed.

### For the owner to decide

These were all seen, and are deliberate or named in README.md, but each could hurt a player.

1. **A winning bar that needed the rag can't be sent,** though the ticket gives only three reasons
   to refuse one. Hint itself leads there: on the astronomer's order, fire NO, and take the hint
   (wipe P, MOO). That's a perfect match, and Send as an order refuses it. This is README.md's open
   question.
2. **Next order can erase a bar that the player meant to send.** On the farmer's order, fire CASTLE
   and LANCE, and hand the bar over for no stars. Then match the astronomer's, and press Next order.
   The farmer gets a fresh bar without warning, and the old one is gone.
3. **A friend's piece with a fresh bar isn't in the book,** though the ticket lists a piece "while
   it's unfinished". Open a friend's link, fire LANCE, take a fresh bar, and pick the farmer in the
   book. Neither the book nor Back leads to the piece, so it takes the friend's link again. A piece
   that was only opened, or was handed over for no stars, isn't listed either.
4. **A day's link that's cut short can open another order, with no notice.** `?order=2027-01-08` cut
   to `?order=2027` opens walk-in no. 2027. Any start of a walk-in's number is another walk-in, too.
5. **Hint can freeze the page for about four seconds,** where README.md's slowest is 1.5. Open the
   piece made by COERCING PANNED PREVAILING TRAWLERS FUNKY WHOOPED WONKY FULFILLMENT DETEST
   CONFIDING INVESTMENTS HOODED, fire KNAVES and SUN, and press Hint. It took 3.7 and 4.4 seconds in
   two tries. That bar came from a search for slow ones, and a phone wasn't timed.
6. **Help that couldn't be saved is forgotten.** With the browser's storage full, take a hint on the
   knight's order, reload, and fire CASTLE, LANCE, STEED and ARMOR. That earns three stars. With full
   storage, the page does say that changes couldn't be saved.
7. **A saved word that isn't listed is dropped without notice,** and the rest are played. An entry
   with `["castle","xq","lance"]` resumes as CASTLE, LANCE. It takes a rollback or a hand edit.
