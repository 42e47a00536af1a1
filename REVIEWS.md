# Reviews

## 2027-01-08, at 9a40edc

**No bug was found.** Everything below was tried on the built site, in Chromium.

### What was tried

- 2,222 random moves on 101 orders of all four kinds, against a separate model of the rules. The
  moves were words, wipes, hints, reloads, handing over and sending. Colors, figures, stars, links
  and refusals all agreed, and every hint that was followed led on without overheating a letter.
- Sending twelve words and thirteen, a friend's link cut at every point, and 40 odd or made-up
  links, one of them with 100,001 words.
- Two tabs on one piece, Back to an older copy of the page, twelve kinds of damaged save, full
  storage, a bar of 2,001 words, and a browser that refuses to copy, which the page reports.
- Double clicks and taps on Try again, Next order and Hand it over, at twelve window sizes. Marking
  by keys, odd text in the field, and four languages and time zones.
- The word list's files were read through, and no misspelling was noticed.

### For the owner to decide

These were all seen, and are deliberate or named in README.md, but each could hurt a player.

1. **A winning bar that needed the rag can't be sent,** though the ticket gives only three reasons
   to refuse one. Hint itself leads there: on the astronomer's order, fire NO, and take the hint
   (wipe P, MOO). That's a perfect match, and Send as an order refuses it. This is README.md's open
   question.
2. **Next order can erase a bar that the player meant to send.** On the farmer's order, fire CASTLE
   and LANCE, and hand the bar over for no stars. Then match the astronomer's, and press Next order.
   The farmer gets a fresh bar without warning, and the old one is gone.
3. **A friend's piece with a fresh bar isn't in the book,** though the ticket lists a piece "while
   it's unfinished". Open a friend's link, fire LANCE, take a fresh bar, and pick the farmer in the
   book. Neither the book nor Back leads to the piece, so it takes the friend's link again. A piece
   that was only opened, or was handed over for no stars, isn't listed either.
4. **A day's link that's cut short can open another order, with no notice.** `?order=2027-01-08` cut
   to `?order=2027` opens walk-in no. 2027. Any start of a walk-in's number is another walk-in, too.
5. **Hint can freeze the page for about four seconds,** where README.md's slowest is 1.5. Open the
   piece made by COERCING PANNED PREVAILING TRAWLERS FUNKY WHOOPED WONKY FULFILLMENT DETEST
   CONFIDING INVESTMENTS HOODED, fire KNAVES and SUN, and press Hint. It took 3.7 and 4.4 seconds in
   two tries. That bar came from a search for slow ones, and a phone wasn't timed.
6. **Help that couldn't be saved is forgotten.** With the browser's storage full, take a hint on the
   knight's order, reload, and fire CASTLE, LANCE, STEED and ARMOR. That earns three stars. With full
   storage, the page does say that changes couldn't be saved.
7. **A saved word that isn't listed is dropped without notice,** and the rest are played. An entry
   with `["castle","xq","lance"]` resumes as CASTLE, LANCE. It takes a rollback or a hand edit.

## 2027-01-08, a second review, at 496dcd3

**Two bugs were found,** both from pressing something twice. They were seen on the built site, in
Chromium. Touch and a phone's speed were emulated, and no real phone was tried.

### Bugs

1. **A second tap on a slow Hint erases the bar, and the hint is still charged.** Use a touch screen
   of 390×844, with nothing saved, and slow the processor four times, as for a phone. Open
   `?order=2027-01-08` and fire NEEDS. Tap the lower right of the Hint button, on the word "star",
   and tap the same spot 0.15 or 0.4 seconds later, while the page is still frozen.
   - **Right:** the bar keeps NEEDS, and Hint offers CRUEL, as it does at full speed. The player only
     ever tapped Hint, and `Ledger.apply` means a bar to be lost only if a fresh one is asked for.
   - **Seen:** the second tap presses Fresh bar. The saved bar has no words, the hint is gone, and
     the order has lost its third star. There's no warning and no undo.
   - It takes a first hint that runs for about half a second or more, and a tap on the right third or
     so of the button, from its middle down. It was seen on two days' orders, the knight's and two
     friend's pieces, and at widths of 360 and 412 too. Two tries with a mouse lost nothing.
   - A dense friend's piece needs no slowing. On that of the first review's item 5, fire KNAVES and
     SUN. A second tap as much as two seconds later erased that bar.
2. **A double click on an order in the book marks a letter, which the next word then wipes.** At
   1280×800, with nothing saved, open `?order=fiddler` and fire JIG and FIDDLE. Open the book,
   double-click the middle of "A tuning fork", and fire REEL.
   - **Right:** a perfect match for three stars, as after a single click. The player never pressed
     the bar, and a wipe can't be undone.
   - **Seen:** E is marked, so Fire spends a wipe on it, and the bar ends with "Still needs heat: E."
     The gauge and the advice do show the mark first.
   - On a fresh bar, the first word is refused. Double-click "A hay knife" and fire FEED, and the
     page says "M has no heat to wipe." All twelve cards left a mark at that size, and a double tap
     at 390×844 did too.

### What else was tried, with nothing found

- Double presses on the offered words at ten window sizes, and on the book's cards and unfinished
  bars at eight. None erased a bar, handed one over or cost a star.
- Typing on, opening the book, changing orders and taking a fresh bar while a winning word is shown.
  A drag that ends off the canvas, a pointer over the offered words, Ctrl-Z, and composed text.
- Storage that's blocked outright, copying on plain HTTP, links with other parameters, a leap day,
  and the years 0 and 9999.
- A save with three years of daily orders and 200 friend's pieces. With 565 bars unfinished, the book
  opened in two seconds. Pieces kept their numbers through reloads, handing over and Try again.
- The tests that hold orders, links and the word list fixed, run as JavaScript by `stet test --js`.
- The plurals, -ing forms and comparatives that are spelled by rule, wherever a rule could go wrong.
