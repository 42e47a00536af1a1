// How to play.
import ../rules/job { near_miss }
import ../rules/rag { longest_wipe, wipes_per_bar }
import ../rules/steel { Bar, dose_heat, spill_heat }
import ../rules/temper { Temper }
import ./canvas { Canvas }
import ./parts { Popup, StarRow }

pub view Help(on.close) {
  live thresholds = Temper.all[1..].map(shade => "{shade.name} at {shade.starts_at}").join(", ")

  <Popup title="How to temper" class="help" on.close={on.close()}>
    <Canvas
      picture={:swatch(Bar().after("cabbage").after("monsoon").after("rust"))}
      aria-hidden="true"
    />
    <p>
      "Give every letter of your bar the color that the order shows, in as few words as you can."
    </p>
    <ul>
      <li>
        <strong>"A word aims the flame. "</strong>
        "Each time a letter appears, it gets {dose_heat} heat, and its neighbors in the alphabet get {spill_heat}."
      </li>
      <li>
        <strong>"Heat lingers. "</strong>
        "Between words it spreads sideways and half of it fades. The next word builds on the rest."
      </li>
      <li>
        <strong>"Color never goes back. "</strong>
        "It shows the most heat that a letter has had: {@thresholds}."
      </li>
      <li>
        <strong>"Look before you fire. "</strong>
        "As you type, the gauge shows where the heat would reach. Land each column in its colored window. A red one is too hot."
      </li>
      <li>
        <strong>"A wet rag cools the neighbors. "</strong>
        "Between words, wipe up to {longest_wipe} letters in a row. Their heat drops to 0, and they keep their colors. "
        "Each bar has {wipes_per_bar} wipes, which don't count against par or as help."
      </li>
      <li>
        <strong>"Mark before you wipe. "</strong>
        "Drag along the bar, tap the stretch's two ends, or pick them under From and To. "
        "Then press Wipe, or Fire to wipe just before your word."
      </li>
      <li>
        <strong>"Help stays with the order. "</strong>
        "Once a hint has offered a word, or you've opened the customer's words, every bar that you go on to finish on that order earns two stars at most, even a fresh one."
      </li>
      <li>
        <strong>"Set a puzzle. "</strong>
        "When a bar is finished, Send as an order copies a link that asks a friend to match it."
      </li>
    </ul>
    <p><StarRow earned={3}/>" A perfect match, in par or fewer words, with no help"</p>
    <p><StarRow earned={2}/>" Any perfect match"</p>
    <p><StarRow earned={1}/>" A color matched, and at most {near_miss} letters off"</p>
  </Popup>
}
