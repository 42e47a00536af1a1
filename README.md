# Tempering the Alphabet

A word game on a 2D canvas. A steel bar is marked A to Z, and each word that you type aims a flame
at its own letters. The steel goes from straw through bronze and purple to blue, and keeps its color
when it cools. Match the customer's pattern in few words, and then see the two bars side by side.

It's written in Stet, whose pages are experimental. It has been tried only in Chromium.

    stet run --watch    # serves the page, and needs Node 22.15 or later
    stet prove          # proves the claims
    stet test           # runs the tests, some of them in Chromium
    stet release        # writes the site to site/dist

## How to play

Type a word, and the gauge shows how hot each letter would get. Land the columns in the colored
windows, and press Enter to fire. There's no undo, but you can always take a fresh bar.

- Each appearance of a letter gives it 30 heat, and gives its neighbors 10.
- Between words, a letter passes a fifth of its heat to each neighbor, and then half of the heat
  fades.
- Straw starts at 25, bronze at 45, purple at 65 and blue at 85. At 115 the steel turns gray, which
  nobody orders.
- A perfect match earns two stars, or three if it's within par and had no hints. A bar that's handed
  over with a color matched and at most three letters off earns one.
- Each bar is graded by itself. A fresh one forgets your hints, and whether you looked at the
  customer's words.

The order book has twelve customers, whose notes are clues to their words. It also has an order for
each day, and 9,999 walk-ins. A link such as `?order=2027-01-08` gives a friend the same order. The
browser keeps your bars and your best stars.

The list has over 19,000 words, mostly in American spelling. It was written for this game, and isn't
a full dictionary, so some real words are refused. A refused word costs nothing. Changing nouns.txt
or verbs.txt changes the daily and walk-in orders.

## The rules that it keeps

These are proved, for every input on which the code returns:

- **A segment's color depends only on the highest heat that it has reached, and never goes back.**
  (`at_peak` in temper.stet, `Bar` in steel.stet, and `Job.play`)
- **A repeated letter gets exactly one dose for each appearance,** and its only other heat from the
  flame is what spills from its neighbors. (`Bar.heated`)
- **Heat spreads and fades between turns.** A segment is left with at least a tenth of either
  neighbor's heat, rounded down, and at most half of the hottest segment's. (`Bar.rested`)
- **Every order is made by playing listed words, so it can be matched.** Your bar is just what your
  words make of a fresh one, so playing the order's words matches it. (`Word`, `Order`, `Job` and
  `recipe_matches`)
- A bar earns two or three stars exactly when every color matches, and three exactly when it's also
  within par and had no hints. (`Job.stars`)
- Recording a job never lowers an order's best stars. (`Ledger.record`)

A hint never takes a letter past its ordered color. That's checked on every call, and the check is
proved.

These are only tested:

- The exact amounts of heat, the heats at which colors start, par, and the one-star grade.
- That every listed word is accepted. That the list's words are good English is only spot-checked.
- That no order has gray in it, or is finished before its last word. That's tested for the whole
  book, and for a sample of the other orders.
- What the page shows and does: the bars' and the gauge's pixels, the figures, the advice, the
  animation, links, saving, two tabs at once, and the fit on a phone.

The sound's pitches and its mute button are tested, but nobody has listened to it.

## The code

In site/src, rules/ has the steel, orders, jobs and hints, and words/ has the word list. shop/ has
the customers, what's saved and what's said. paint/ draws on the canvas, smithy.stet has the state,
and views/ has the markup.

The page uses Stet's look, icons, dialog, toasts and combobox. It leaves out extra/data_table, since
the order book is a gallery of twelve pictures with nothing to sort or filter, and extra/undo, since
a color never goes back.
