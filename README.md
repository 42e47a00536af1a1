# Tempering the Alphabet

This is a word game about heating steel. A bar is marked A to Z, and each word that you type aims a
flame at its own letters. The steel goes from straw through bronze and purple to blue, and keeps its
color when it cools. A customer orders a pattern of colors, and you try to match it in few words
without overheating a letter. Then you see the two bars side by side.

## Play an order

The game is a web page written in Stet, whose pages are experimental. It has been tried only in
Chromium, and never on a real phone. With Stet and Node 22.15 or later, run this in the project's
folder:

    stet run --watch

1. Open http://127.0.0.1:8080. On a first visit, the astronomer wants a telescope ring with M straw,
   N bronze and O purple. Par is two words.
2. Type `no`. The gauge shows how hot each letter would get, and your aim is to land its columns in
   the colored windows. Press Enter to fire the word, and N and O turn straw.
3. Type `moon`, but don't fire it yet. The bar is still warm, so the advice says "Careful: MOON
   would overheat M–P."
4. Pick M under From and P under To, which marks those letters for the wet rag. The advice now says
   "With M–P wiped, MOON would finish the order!"
5. Press Fire. The verdict is "A masterwork", with three stars: "Every color matches, in 2 words."

### The other controls

- **Marking** starts from either end of a stretch. Drag along the bar, click or tap the two ends, or
  pick or type them under From and To. The gauge then allows for the wipe, and a mark that would be
  refused turns red while the advice says why. The ✕ clears a mark, and so does a fresh bar, another
  order or a reload.
- **Wipe** carries out the mark by itself. **Fire** wipes and then fires, or does neither if either
  is refused.
- **Hint** puts a word in the field, and marks a stretch if one should be wiped first.
- **Hand it over** ends the bar as it is, even a fresh one. A perfect match ends it by itself.
- **Fresh bar** and **Try again** start the order over. There's no undo.
- **The order book** has twelve customers, whose notes are clues to the words that made their bars.
  It also has an order for each day, and 9,999 walk-ins.
- **Next order** goes to the next customer who has given no stars, or else to a walk-in. It opens
  that order as the book would, so a finished bar shows its verdict.
- **Send as an order**, on every verdict, copies a link that opens your bar as "A friend's piece".

## What is proved, and what is only tested

A proved rule holds for every game, and a tested one has been checked on examples. The proofs don't
show that the code always finishes, without an overflow or an endless search for an order. Nor do
they reach the page, so it's only tested that the controls, pictures, figures and advice follow the
rules, that the page fits a phone, and that the browser keeps what's saved.

### The steel and the rag

These are proved:

- A letter's color depends only on the highest heat that it has reached, and never goes back.
- A letter gets exactly one dose each time that it appears in a word. Its only other heat from the
  flame is what spills from its neighbors.
- After each word, a letter passes a fifth of its heat to each neighbor, and is left with half of
  what it then has, rounded down.
- A wipe drops the heat of one to five neighboring letters to 0. No time passes, so it changes no
  other heat, and no letter's color or highest heat.
- No bar has more than three wipes, whatever was saved for it.
- A wipe is refused, at no cost, exactly when it's too long or has no heat, none are left, or the
  bar is finished.

The amounts of heat are only tested, and so is the reason that a refusal gives. A dose is 30, and a
spill is 10. Straw starts at 25, bronze at 45, purple at 65 and blue at 85. At 115 the steel is
overdone, and turns gray.

### Words and orders

These are proved:

- The game knows a word exactly when it's on the built-in list.
- Every order is made by playing listed words. Those words match it on a fresh bar, for three stars
  if it has had no help.
- No daily order, walk-in or friend's piece is blank or has gray in it, even from a made-up link.
- No daily order or walk-in is matched before its customer's last word.

It's only tested that the twelve customers' orders have no gray and take all their words, that a
refused word costs nothing, and that no word ever leaves the list. The list has over 22,000 words,
mostly in American spelling. It was written for this game, so some real words are missing, and its
English has only been spot-checked.

### Stars

These are proved:

- A perfect match earns two stars, or three if it's within par and had no help. Any other finished
  bar earns one if it has a color matched and few enough letters off, and otherwise none.
- Par is half as many words again as made the order, rounded up. A wipe counts neither against par
  nor as help.
- Help starts exactly when a hint first offers a word, or you first open the customer's words on a
  verdict. It stays with the order, so no bar that's finished after it earns three stars. A bar that
  was already finished keeps its grade.
- The book keeps each order's best stars, and an unfinished bar earns none.

It's only tested that "few enough" is three at most.

### Hints

These are proved:

- Hint offers a word only as the first step of a way to a perfect match. If you follow it, later
  hints keep to that way, which overheats no letter. A hint's wipe can go by Wipe or by Fire, but
  after any other wipe, Hint looks afresh.
- Hint always finds a way, with no wipe, if one or two words would do or you've played only the
  start of the customer's words. It also always finds one if a wipe and then one word would do.
- Hint finds no way once a letter is overheated, and suggests a fresh bar exactly then.
- Finding no way costs nothing, and a way that was found for one bar is never given or charged on
  another.

These are only tested:

- While you've kept to the customer's words, from the first and with no wipe, Hint offers the next.
- Otherwise it searches, and says so if it finds nothing. It can miss a longer way.
- During a search, the page says "Looking for a way…" and stays usable. Typing, a move or another
  order calls the search off at no cost, but marking doesn't. The word reaches the field only
  afterward, so an Enter that's pressed meanwhile can't fire it.

### Saving

These are proved:

- A saved bar comes back as it was left, with the same words, wipes, colors, help and hint, and is
  finished exactly if it was.
- A move changes the saved bar by just that move, and touches no other order's bar or stars.
- A saved bar loses words, wipes or colors only when a fresh bar takes its place.
- The list of unfinished bars has each one that has had a word, and each unfinished friend's piece
  that's been saved, even with a fresh bar. No move makes the game forget a piece.

These are only tested:

- The book shows the walk-ins, daily orders and pieces on that list, and no other bar. A piece has
  its pattern and a number, which counts pieces in the order that this browser first saved them.
- Saves survive a reload, and two tabs share each order's stars, words, wipes and help.
- If one order's save is damaged, only that order starts afresh. If the saved text isn't JSON at
  all, every order does. A saved word that isn't listed is dropped without notice, and the rest are
  played.
- A double click or tap that leaves a screen does just what a single one does. A bar should lose its
  words only to a player who has seen Fresh bar or Try again and pressed it, and a wipe should be
  spent only on a stretch that was marked on purpose, or that Hint offered.

If a save fails or is lost, as when the browser's storage is full, an order can lose its bar and its
stars, and forget that it had help. One of two tabs' saves in the same instant can be lost too.
Another browser knows nothing of what this one has saved.

### Links and sending

These are proved:

- A link such as `?order=2027-01-08` names the order that it was made for, and no two orders share
  one.
- A sent piece has exactly its bar's colors. Its customer's words are those that were fired, in
  order and without the wipes, even any that changed no color.
- A bar can be sent unless it has no color, has any gray, took more than twelve words, or has colors
  that its words alone don't make. That last never happens to a bar with no wipes, and not even a
  made-up link has more than twelve words.
- A friend's link whose code is cut short, at any point, names no order.

These are only tested:

- A link or a saved bar goes on meeting the same pattern, and a friend's link shows none of its
  words.
- Sending saves nothing and isn't help. A bar that can't be sent gets the first reason that applies.
- A friend's piece plays like a walk-in, but opening its link counts as picking it in the book, so
  it's saved and becomes the latest order.
- A link that names no order says so until that's dismissed, and the page opens the latest order, or
  else the first. A day's or a walk-in's link that's cut short can name another walk-in, as
  `?order=2027` does, and that opens with no notice.

### What no test checks

Nobody has listened to the sound. Its pitches are tested, and so is that Mute keeps its setting and
silences a fake speaker. What the page says when a browser won't copy isn't tested either.

## For programmers

    stet prove          # proves the claims
    stet test           # runs the tests, some of them in Chromium
    stet release        # writes the site to site/dist

### Where things are

In site/src, rules/ has the steel, the rag, orders, jobs, hints and pieces, and words/ has the word
list. shop/ has the customers, the orders' codes, the saved ledger and what's said. The rest is only
tested: smithy.stet has the page's state and moves, with hinting.stet, links.stet and animation.stet
beside it, paint/ draws on a 2D canvas, and views/ has the markup.

| The proved rules on | are claimed by |
|-|-|
| The steel and the rag | `Bar.temper`, `Bar.heated`, `Bar.after`, `Bar.wiped`, `Job` and `Ledger.apply` |
| Words and orders | `dictionary.find`, `Word`, `Order`, `Job.after_strokes`, `Ticket.order` and `Piece` |
| Stars | `Job.stars`, `Job.word_count`, `Order.par`, `Ledger.apply` and `Ledger.record` |
| Hints | `Job`, `Ledger.apply`, `remarks.no_hint`, and `look`, `give` and `does_no_harm` in hint.stet |
| Saving | `Ledger`, `Ledger.record`, `Ledger.apply` and `Ledger.unfinished` |
| Links and sending | `piece.of`, `Piece`, `Ticket.order`, and the three lemmas in ticket.stet |

The compiler also checks that only Fresh bar and Try again call `take_fresh_bar`, that only
`hinting.look_for_way` runs the search, and that only hint.stet can read what it finds.

A module's tests are beside it. Page tests are filed by subject, as in saving.tests and
two_tabs.tests, and share the helpers in playing.tests. After every event of every page test, the
bar has to be for the open order, and a finished bar's stars have to be in the book.

### Hint's search

The search takes the first of these that works:

1. It tries every word, and every pair of words.
2. It tries every wipe, with every word after it.
3. It tries up to ten words, along at most the 100 most promising bars at each step.
4. It does the same with the wipes that are left. Before each word it tries just one wipe, from the
   first to the last of the letters that the word would otherwise overheat, so it never wipes twice
   in a row.

In a test that first plays one random harmless word, it finds a way on all 365 daily orders of 2027,
and on 360 with no wipes to use.

The search runs in a worker. If that can't be loaded, as when the page has gone offline, the page
shows the same notice and stands still, and what's pressed meanwhile is heard before the hint is
given. That was only tried by hand.

Speed was only measured by hand, in Chromium. A dense friend's piece is the slowest kind of order,
and search.tests has the two slowest bars that are known. On a fast machine, the one that begins
with KNAVES takes 0.35 seconds from the press to the answer, and the other 1.0. Another machine has
taken three times as long.

### The saved form and links

An order's entry has its words and wipes in order, with a wipe written as in `"wipe M-P"`. It counts
as damaged if the rules refuse a wipe that it has played. A refused wipe or a wrong word in a hint's
saved way costs only that way.

A friend's link spells its words in hex, so it depends on nothing else, and a longer word list can't
change it. ticket.tests holds fixed three such links, the whole book, all the walk-ins, and every
day from 2027 to 2031.

### Adding words

Put new words in a new file in words/added, with the next number, and add a row to `editions` in
dictionary.tests. Never change an old file or an old row, which is how a lost word gets caught.
Don't roll back a batch either, since a saved bar would lose its words, and a link its order.

### Double presses

Hint keeps its width when its price goes, and Fresh bar and Hand it over stay out of its column at
any window size. That's tested at widths from 280 to 1280 pixels, but a desktop's scrollbar was only
checked by hand. When a press takes its own control off the page, as one that leaves the book, How
to play or a verdict does, another within half a second and 40 pixels of it is dropped.

### Stet's parts

The page uses Stet's look, icons, dialog, toasts and combobox. It leaves out extra/data_table, since
the order book is a gallery of twelve pictures with nothing to sort or filter, and extra/undo, since
a color never goes back. It also leaves out widgets/range_slider, whose thumbs can't cross or be
unset, since a mark starts from either end and is usually absent.
