# Tempering the Alphabet

A word game on a 2D canvas. A steel bar is marked A to Z, and each word that you type aims a flame
at its own letters. The steel goes from straw through bronze and purple to blue, and keeps its color
when it cools. Match the customer's pattern in few words, and then see the two bars side by side.

It's written in Stet, whose pages are experimental. It has been tried only in Chromium.

    stet run --watch    # serves the page, and needs Node 22.15 or later
    stet prove          # proves the claims
    stet test           # runs the tests, some of them in Chromium
    stet release        # writes the site to site/dist

## How to play

Type a word, and the gauge shows how hot each letter would get. Land the columns in the colored
windows, and press Enter to fire. There's no undo, but you can always take a fresh bar.

- Each appearance of a letter gives it 30 heat, and gives its neighbors 10.
- Between words, a letter passes a fifth of its heat to each neighbor, and then half of the heat
  fades.
- Straw starts at 25, bronze at 45, purple at 65 and blue at 85. At 115 the steel turns gray, which
  nobody orders.
- A perfect match earns two stars, or three if it's within par and had no help. A bar that's handed
  over with a color matched and at most three letters off earns one. A fresh bar can be handed over
  too, for none.
- Help stays with the order. Once a hint has offered a word, or you've opened the customer's words,
  every bar that you go on to finish there earns two stars at most. A bar that was already finished
  keeps its grade, and the book keeps your best.
- Between words, a wet rag can wipe one to five neighboring letters. Their heat drops to 0, they
  keep their colors, and no time passes. Each bar has three wipes. A wipe isn't a word, and isn't
  help. It's refused, at no cost, if the stretch is too long or has no heat, if no wipes are left,
  or if the bar is finished.

To wipe, first mark a stretch, from either end. Drag along the bar, click or tap its two ends, or
pick them under From and To, which take a typed letter. The gauge and the advice then show what the
typed word would do after that wipe. A mark that would be refused turns red, and the advice says
why. Wipe carries out the mark. Fire wipes and then fires, or does neither if either is refused. The
✕ clears a mark, and so does a fresh bar, another order or a reload.

Only Fresh bar and Try again take a fresh bar. Next order goes to the next customer who has given no
stars, or else to a walk-in, and opens that order as the book would, so a finished bar shows its
verdict.

A bar should lose its words only to a press on one of those two buttons, by a player who has seen it
there. A wipe should be spent only on a stretch that the player marked on purpose, or that Hint
offered. So Hint keeps its width when its price goes, and Fresh bar and Hand it over stay beside it
at any window size, where a second press on its spot can't reach them. When a press takes its own
control off the page, as one that closes the book or leaves a verdict does, another within half a
second and 40 pixels of it is dropped. So a double click or tap there does just what a single one
does.

Hint offers a word only as the first step of a way to a perfect match, and marks a stretch if the
way wipes just before that word. The way is saved with the bar, so later hints keep to it. Hint
follows the customer's words for as long as you have, from the first and with no wipe. Otherwise it
takes the first of these that works:

1. Every word, and every pair of words.
2. Every wipe, with every word after it.
3. Up to ten words, along at most the 100 most promising bars at each step.
4. The same with the wipes that are left. Before each word it tries just one wipe, from the first to
   the last of the letters that the word would otherwise overheat. It never wipes twice in a row.

While it searches, the page says "Looking for a way…" and stays usable, since the search runs in a
worker. Typing, a move or another order calls the search off, at no cost. The hinted word reaches
the field only after the search, so an Enter pressed meanwhile can't fire it. If the worker can't
be loaded, as when the page has gone offline, the page shows the same notice and then stands still
for the search. What's pressed meanwhile is then heard before the hint is given.

After one random harmless word, it found a way on all 365 daily orders of 2027, and on 360 with no
wipes to use. When it finds none, it says so and costs nothing. A dense friend's piece is the
slowest kind of order. The slowest time that's known is 1.0 second, from the press to the answer, on
a bar that came from a search for slow ones. That's the piece GUNNING PANNED PREVAILING TRAWLERS
FUNKY OVATIONS WONKY IFFY STATIONED UNWISE INVESTMENTS HOODED, after GENT OVATIONS UNWISE
INVESTMENTS UNWISE ARMOR SUN. The piece in hinting.tests takes 0.35 seconds after KNAVES and SUN.
Both were timed in Chromium on a fast machine, and another machine has taken three times as long
over the same search. No phone was timed.

The order book has twelve customers, whose notes are clues to their words. It also has an order for
each day, and 9,999 walk-ins. A link such as `?order=2027-01-08` gives a friend the same order. The
browser keeps your bars and your best stars, and two tabs on one order share its bar. The book lists
any walk-in or daily order that you've started and left unfinished. If one order's saved entry is
damaged, only that order starts afresh. Wipes are saved in their places among the words, as in
`"wipe M-P"`, and an entry counts as damaged if the rules refuse one that it has played. A refused
wipe in a saved hint's way costs only that way, as a wrong word there does. A saved word that isn't
listed is dropped without notice, and the rest are played. Help that couldn't be saved, as when the
browser's storage is full, may be forgotten at a reload.

Every verdict has Send as an order, which copies a link to "A friend's piece". Its pattern is that
bar's colors, and its customer's words are those fired on the bar, even any that changed no color.
Sending saves nothing, and isn't help. A bar isn't sent if it has no color, has any gray, took more
than twelve words, or has colors that its words wouldn't make without its wipes. The page gives the
first of those reasons that applies. Wipes that made no difference to the colors are left out.

The link spells the words in hex, so it depends on nothing else, and a longer word list can't change
it. A friend's piece plays like a walk-in, but opening its link counts as picking it in the book, so
it becomes the latest order. From then on, the book lists it whenever its bar is unfinished, even a
fresh one. It shows the pattern and a number, which counts the pieces in the order that this browser
first saved them. A link that names no order, such as a friend's that's cut short, says so until
that's dismissed. The page then opens the latest order, or else the first. A day's or a walk-in's
link that's cut short can name another walk-in, as `?order=2027` does, and that opens with no
notice.

The list has over 22,000 words, mostly in American spelling. It was written for this game, and isn't
a full dictionary, so some real words are refused. A refused word costs nothing. To add words, put
them in a new file in words/added, with the next number, and add a row to `editions` in
dictionary.tests. Never change an old file or an old row, which is how a lost word gets caught.
Don't roll back a batch either, since a saved bar would lose its words, and a link its order.

## The rules that it keeps

These rules are proved, by the claims that are named after each. The proofs leave out three things,
which are only tested:

- That the code always finishes, without an overflow or an endless search for an order.
- That the page's buttons and pictures follow the rules.
- That the browser keeps what's saved. If a save fails, is lost or is damaged, an order can lose its
  bar and its stars, and forget that it had help. Another browser knows none of them.

### The steel and the rag

- **A letter's color depends only on the highest heat that it has reached, and never goes back.**
  (`Bar.temper`, `Bar.after` and `Job`)
- **A repeated letter gets exactly one dose for each appearance.** Its only other heat from the
  flame is what spills from its neighbors. (`Bar.after` and `Bar.heated`)
- **Heat spreads and fades between turns.** After each word, a letter passes a fifth of its heat to
  each neighbor, and is left with half of what it then has, rounded down. (`Bar.after`)
- **A wipe drops its own stretch's heat to 0.** It changes no other heat, and no letter's color or
  highest heat. (`Bar.wiped` and `Ledger.apply`)
- **No bar has more than three wipes,** whatever was saved for it. (`Job`)
- A wipe is refused exactly when it's over five letters long or has no heat, none are left, or the
  bar is finished. Then the bar doesn't change, and a word that came with it isn't fired.
  (`Ledger.apply`)

### Orders and stars

- **Every order is made by playing listed words, so it can be matched.** Playing those words on a
  fresh bar matches it, and earns three stars if the order has had no help. (`Word`, `Order` and
  `Job.after_strokes`)
- A word is found exactly when it's on the list. (`find` in dictionary.stet)
- No daily or walk-in order is blank, has gray in it, or is matched before its customer's last word.
  (`Ticket.order`)
- A bar that matches earns three stars if it's within par and had no help, and otherwise two. Any
  other earns one if it has a color matched and few enough letters off, and otherwise none.
  (`Job.stars`)
- Par is half as many words again as made the order, rounded up. A wipe counts neither against par
  nor as help. (`Order.par`, `Job.word_count` and `Ledger.apply`)
- **No bar that's finished after help on its order earns three stars.** Help starts exactly when a
  hint first offers a word or the customer's words are first opened, and no move undoes it. A bar
  that was already finished keeps its grade. (`Ledger.apply`)

### What's saved

- When a bar is finished, the book keeps the better of its stars and the order's earlier best. An
  unfinished bar earns none. (`Ledger.record`)
- A saved bar comes back as it was left, with the same words, wipes, colors, help and hint, and is
  finished exactly if it was. (`Ledger.record`)
- A move changes the saved bar by just that move, and touches no other order's bar or stars.
  (`Ledger.apply`)
- A saved bar loses words, wipes or colors only when a fresh bar takes its place. (`Ledger.apply`)
  The compiler also checks that only the Fresh bar and Try again buttons call `take_fresh_bar`.
- Every unfinished bar that has had a word is on the list of unfinished ones. So is every unfinished
  bar of a friend's piece that's been saved, even a fresh one, and no move makes the ledger forget a
  piece. (`Ledger.unfinished` and `Ledger`)

### Hints

- **Once Hint has offered something, following it and then only hints ends in a perfect match.** No
  such hint overheats a letter. Its wipe can go by Wipe or by Fire, but after any other wipe, Hint
  has to look afresh. (`Job`, `Ledger.apply` and `does_no_harm`)
- Hint always finds a way if one or two words would do, or if you've played only the start of the
  customer's words. A way that it finds then has no wipe. It also always finds one if a wipe and
  then one word would do. (`look` and `give` in hint.stet, and `Ledger.apply`)
- Hint finds no way once a letter is overheated. When it finds none, it suggests a fresh bar exactly
  if a letter is overheated. (`does_no_harm`, and `no_hint` in remarks.stet)
- Being given a way always counts as help, and finding none costs nothing. A way that was found for
  one bar is never given or charged on another. (`Job` and `give`) The compiler also checks that
  only `look_for_way` in smithy.stet runs the search, and only hint.stet can read what it finds.

### Links and sending

- The code after `?order=` in a link names the order that it was made for, and no two orders share
  one. (`code_reads_back` and `codes_differ`)
- **A sent order has exactly its bar's colors, and its customer's words are those that were fired,
  in order.** (`of` in piece.stet, and `Ticket.order`)
- A bar can be sent unless it has no color, has any gray, took more than twelve words, or has colors
  that its words alone don't make. That last never happens to a bar with no wipes. (`of` in
  piece.stet)
- No friend's piece is blank, has gray in it or has more than twelve words, even from a made-up
  link. (`Piece`)
- A friend's code that's cut short, at any point, names no order. (`cut_code_names_nothing`)

### What's only tested

The proofs stop at smithy.stet, which joins the rules to the page. These are only tested:

- That the page plays each fired word once, wipes the stretch that's marked, offers the start of the
  saved way, notes each opening of the customer's words, and saves each change under the right
  order. After every event of every page test, the bar has to be for the open order, and a finished
  bar's stars have to be in the book.
- That a save survives a reload, and that two tabs keep each other's stars, words, wipes and help. A
  browser has no lock on its storage, so one of two saves in the same instant can be lost.
- That opening a friend's link saves its piece, that the book shows the list of unfinished bars, and
  that no other bar is on it.
- That a damaged entry costs no other order anything. Text that isn't JSON at all can't be split
  into entries, so then every order starts afresh.
- That an entry with a refused wipe starts afresh, and which reason a refusal gives.
- That a link or a saved bar goes on meeting the same pattern. ticket.tests holds fixed the whole
  book, all 9,999 walk-ins, and every day from 2027 to 2031.
- That a friend's link keeps its form, and so its pattern. ticket.tests holds three of them fixed.
- That a friend's link shows none of its words.
- That Send as an order copies the link for the bar on the verdict and saves nothing, which reason
  it gives for a refusal, the pieces' numbers in the book, and the notice of a bad link. What the
  page says when a browser won't copy isn't tested.
- That no word leaves the list. dictionary.tests holds fixed each edition that the list has had.
- The heat of a dose and of a spill, the heats at which colors start, and that "few enough" letters
  is three.
- That the book's twelve orders have no gray, and aren't finished before their last word.
- That the page searches whenever a hint needs it, shows that it's looking, and calls the search off
  at a move. Searching without a worker was only tried by hand.
- That Hint offers the customer's own next word while you've kept to their words. How often it finds
  a way of three words or more, or of two with a wipe. Its speed was only measured by hand.
- That Hint keeps its column of the window, at widths from 280 to 1280 pixels, and that a double
  press that leaves the book, How to play or a verdict does what a single one does. That a desktop's
  scrollbar doesn't move Hint was only checked by hand.
- What the page shows and does: the bars' and the gauge's pixels, the figures, the advice, the
  animation, marking by mouse, keys and touch, links, and the fit on a phone.

That the list's words are good English is only spot-checked. The sound's pitches are tested, and so
is that the mute button keeps its setting and silences a fake speaker's tunes and hisses. No test
checks what the real one plays, and nobody has listened to it.

## The code

In site/src, rules/ has the steel, the rag, orders, jobs, hints and pieces to send, and words/ has
the word list. shop/ has the customers, links, what's saved and what's said. paint/ draws on the
canvas, smithy.stet has the state, and views/ has the markup.

The page uses Stet's look, icons, dialog, toasts and combobox. It leaves out extra/data_table, since
the order book is a gallery of twelve pictures with nothing to sort or filter, and extra/undo, since
a color never goes back. It also leaves out widgets/range_slider, whose thumbs can't cross or be
unset, since a mark starts from either end and is usually absent.
