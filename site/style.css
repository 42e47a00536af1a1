@import "stet/look";

@palette { color: #f08a34; gray: warm }

:root {
  --serif: "Iowan Old Style", "Palatino Linotype", Georgia, serif;
  --font-heading: var(--serif);
  --chalk: #f0e8da;
  --faded: #b5a999;
  --straw: #e8c86c;
  --water: #8fd3e8;
  --seam: #3a312b;
}

/* A scrollbar that came and went would move the buttons sideways under the pointer. */
html { overflow-y: scroll }

body {
  min-height: 100dvh;
  background: radial-gradient(80rem 40rem at 50% 22rem, #2b1e16, #120f0d);
}

.smithy {
  max-width: 70rem;
  margin: 0 auto;
  padding: 0.75rem 1rem 3rem;
  background: none;
  color: var(--chalk);
}

main { display: grid; grid-template-columns: minmax(0, 1fr); gap: 0.65rem }
h2 { font-family: var(--serif) }
canvas { display: block; width: 100% }

.masthead {
  display: flex;
  align-items: center;
  justify-content: space-between;
  gap: 0.5rem;
  margin-bottom: 0.65rem;
}

.masthead .row { flex-wrap: nowrap; gap: 0.25rem }

h1 {
  margin: 0;
  font-size: clamp(1.15rem, 4.6vw, 1.9rem);
  background: linear-gradient(90deg, #d6dbe0 8%, #e8c86c 32%, #d9853a 52%, #bb6cc9 74%, #5f93f5);
  background-clip: text;
  color: transparent;
}

/* The order's slip of paper */

.slip {
  display: flex;
  align-items: center;
  justify-content: space-between;
  gap: 0.5rem 1.5rem;
  padding: 0.7rem 0.25rem 0.7rem 1.25rem;
  border-radius: 4px;
  background: linear-gradient(175deg, #f1e6cd, #dfcda8);
  color: #2c2117;
  font-family: var(--serif);
}

.slip h2 { margin: 0; font-size: 1.35rem }
.slip p { margin: 0.15rem 0 0; font-size: 1.08rem }
.slip q { font-style: italic }
.slip .customer { white-space: nowrap; color: #65523b }
.slip dl { display: flex; gap: 0; margin: 0 }

.slip dl div {
  display: block;
  padding: 0 1.1rem;
  border-left: 1px dashed #a8936c;
  text-align: center;
}

.slip dt { color: #65523b; font-size: 0.9rem; white-space: nowrap }
.slip dd { margin: 0; font-size: 1.7rem; font-weight: bold; line-height: 1.1 }

/* The workbench */

#forge {
  height: clamp(19rem, 100dvh - 22rem, 29rem);
  border-radius: 10px;
  outline: 1px solid var(--seam);
  background: radial-gradient(70% 55% at 50% 105%, #3b2112, transparent), #161210;
  cursor: crosshair;
  touch-action: pan-y pinch-zoom;
}

#advice { margin: 0; min-height: 1.5em; text-align: center; font-size: 1rem }

.controls { display: flex; align-items: center; justify-content: center; gap: 0.4rem 1.5rem }

.word-form {
  display: flex;
  flex-flow: row;
  align-items: stretch;
  gap: 0.5rem;
  width: min(100%, 30rem);
  min-width: 0;
  margin: 0;
}

.word-form > button { height: 3rem; padding-inline: 1.4rem; font-size: 1.05rem }

#word {
  flex: 1;
  min-width: 0;
  height: 3rem;
  font: bold 1.4rem var(--serif);
  letter-spacing: 0.16em;
  text-align: center;
  text-transform: uppercase;
}

#word::placeholder {
  font-style: italic;
  font-weight: normal;
  letter-spacing: 0;
  text-transform: none;
}

/* The offered words are in one row, since a column would flip upward and cover the bar. */
.completions [role="listbox"] { grid-auto-flow: column; overflow-x: auto; scrollbar-width: none }

.completions [role="option"] {
  justify-content: center;
  width: auto;
  min-height: 0;
  padding: 0.3rem 0.6rem;
  font: 1.05rem var(--serif);
}

.rag { display: flex; flex: none; align-items: center; gap: 0.3rem; max-width: 100% }
.rag :is(select, button) { height: 2.75rem }
.rag select { width: auto; min-width: 0; padding-inline: 0.5rem 1.6rem }
.rag button:not(.icon) { padding-inline: 0.7rem; color: var(--water) }
#wipes-left { flex: 0 99 5rem; min-width: 3.2rem; color: var(--water); line-height: 1.1 }

.tools {
  display: flex;
  flex-wrap: wrap;
  align-items: center;
  justify-content: space-between;
  gap: 0.5rem;
}

/* Hint has a column of the window to itself, whatever it says and whatever is above it, so that a
   second press on its spot can't land on Fresh bar or Hand it over. */
.tools .row { flex-wrap: nowrap; max-width: 100%; margin-inline-start: auto }
.tools .row button { flex: none }
#hint { flex: initial; flex-wrap: wrap; row-gap: 0; width: 11.5rem; min-width: 0; height: auto }
#hint small { white-space: normal }
#helped { margin-inline: auto }

/* A disabled button would hide a press from DoublePressFilter, and still take the focus away. */
.tools button:disabled { pointer-events: none }

.price, .verdict .price { margin: 0; color: var(--faded); font-size: 0.9rem; text-align: center }

.welcome {
  max-width: 42rem;
  margin: 0 auto;
  color: var(--straw);
  font: italic 1.1rem / 1.35 var(--serif);
  text-align: center;
}

.words { display: flex; flex-wrap: wrap; gap: 0.4rem; margin: 0; padding: 0; list-style: none }

.words li {
  margin: 0;
  padding: 0.25rem 0.65rem;
  border: 1px solid var(--seam);
  border-radius: 4px;
  background: #241d19;
  font: bold 0.9rem var(--serif);
  letter-spacing: 0.1em;
  text-transform: uppercase;
}

.words .wipe {
  display: flex;
  align-items: center;
  gap: 0.15rem;
  padding-inline: 0.3rem 0.4rem;
  color: var(--water);
  letter-spacing: 0;
  text-transform: none;
}

/* The order book */

dialog h2 { margin: 0; font-size: 1.6rem }
.order-book { width: min(62rem, 100vw - 1rem); max-width: none }
#total, #unfinished p { margin: 0; color: var(--faded) }

.orders {
  display: grid;
  grid-template-columns: repeat(auto-fill, minmax(15rem, 1fr));
  gap: 0.7rem;
  padding: 0;
  list-style: none;
}

.orders li { margin: 0 }

.order {
  display: grid;
  grid-template-columns: 1fr auto;
  align-items: center;
  gap: 0.45rem;
  width: 100%;
  padding: 0.7rem 0.85rem;
  border: 1px solid var(--seam);
  border-radius: 8px;
  background: #1d1815;
  text-align: start;
}

.order:hover { background: #2b221c }
.order[aria-current] { border-color: var(--primary) }
.order strong { font: bold 1.1rem var(--serif) }
.order canvas { grid-column: 1 / -1; height: 1.5rem }
.order small { color: var(--faded) }
.order small:last-child { text-align: end }

.piece { flex-direction: column; gap: 0.3rem; width: 15rem; height: auto; padding-block: 0.45rem }
.piece canvas { height: 1.5rem }

/* How to play */

.help { width: min(38rem, 100vw - 1rem); max-width: none; font-size: 0.98rem }
.help canvas { height: 2.5rem }
.help li { margin-block: 0.6rem }
.help strong { color: var(--straw) }
.help p + p { margin-top: 0.2rem }

/* The verdict */

.verdict { display: grid; grid-template-columns: minmax(0, 1fr); gap: 0.9rem; text-align: center }
.verdict h2 { margin: 0; font-size: 1.9rem; outline: none }
.verdict p { margin: 0.2rem 0 0; font-size: 1rem }
.verdict .stars { font-size: 2.2rem; line-height: 1.2 }
.verdict .row, .verdict .words { justify-content: center }
.verdict details { justify-self: center; border: 0; color: var(--faded) }
#recipe-price { margin-top: -0.9rem }

.stars { color: #51463d; white-space: nowrap }
.stars span { display: inline-block }
.stars .earned { color: var(--straw); text-shadow: 0 0 0.5em #e8a03c80 }

.cloth {
  padding: 0.8rem 0;
  border-radius: 10px;
  background: radial-gradient(70% 90% at 50% 40%, #1f4034, #0f211b);
  outline: 1px dashed #e8c86c40;
  outline-offset: -5px;
}

.cloth p { margin: 0; font: italic 1.1rem var(--serif) }
.cloth .words { margin: 0.5rem 0.5rem 0.2rem }
#counter { height: 14rem }

@media (prefers-reduced-motion: no-preference) {
  .verdict { animation: appear 0.5s }
  .verdict .earned { animation: stamp 0.35s 0.2s backwards }
  .verdict .earned:nth-child(2) { animation-delay: 0.4s }
  .verdict .earned:nth-child(3) { animation-delay: 0.6s }
}

@keyframes appear { from { opacity: 0.1 } }
@keyframes stamp { from { opacity: 0; scale: 2.5 } }

@media (width < 42rem) {
  .smithy { padding-inline: 0.4rem }
  .slip { flex-direction: column; align-items: stretch; padding: 0.6rem 0.8rem }
  .slip p { font-size: 1rem; line-height: 1.3 }
  .slip dl { justify-content: space-between; padding-top: 0.3rem; border-top: 1px dashed #a8936c }
  .slip dl div { display: flex; align-items: baseline; gap: 0.4rem; padding: 0; border: 0 }
  .slip dd { font-size: 1.2rem }

  /* The rag needs a row of its own here, so the forge and the gaps give up as much height.
     It's above the field, since the offered words would cover it below. */
  .controls { flex-direction: column-reverse }
  main { gap: 0.35rem }
  .masthead { margin-bottom: 0.35rem }
  #forge { height: 15.5rem }
  #word, .word-form > button { height: 2.75rem }

  #counter { height: 10rem }
  .cloth { outline: none }
  #advice { min-height: 3em }
  .tools { flex-direction: column }
  .tools .row { gap: 0.2rem; margin-inline: auto }
  .tools button { padding-inline: 0.45rem }
  #total, #unfinished p { width: 100% }
  #daily { margin: 0 }
  .welcome { font-size: 0.95rem }
}
