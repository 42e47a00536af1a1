// The customers in the order book, from the easiest to the hardest. Each one's note is a clue to
// the words that made their sample.

pub table Customer | title: Str       | item: Str          | recipe: Str {
  astronomer       | "The astronomer" | "A telescope ring" | "moon"
  farmer           | "The farmer"     | "A hay knife"      | "feed"
  banker           | "The banker"     | "A strongbox key"  | "trust"
  tailor           | "The tailor"     | "A pair of shears" | "cotton button"
  baker            | "The baker"      | "A bread knife"    | "butter toast"
  clockmaker       | "The clockmaker" | "A minute hand"    | "clock noon"
  barber           | "The barber"     | "A straight razor" | "soap trim mirror"
  gardener         | "The gardener"   | "A pruning hook"   | "hedge leek onion"
  captain          | "The captain"    | "A compass needle" | "rudder reef tide"
  fiddler          | "The fiddler"    | "A tuning fork"    | "jig fiddle reel"
  knight           | "The knight"     | "A longsword"      | "castle lance steed armor"
  queen            | "The queen"      | "A letter opener"  | "decree velvet purple scepter"
}

pub table note(customer: Customer) -> Str {
  :astronomer => "One word should do it. It's what I look at all night."
  :farmer     => "Every morning the hens want the same thing from me."
  :banker     => "There's one thing a bank can't do without, and it isn't gold."
  :tailor     => "First I choose the cloth, and then something to fasten it."
  :baker      => "Think of breakfast: what you spread, and what you spread it on."
  :clockmaker => "What I make, and the hour when both its hands point up."
  :barber     => "A lather, a little off the top, and then a look at yourself."
  :gardener   => "One to clip along the lane, and two to pull up for the soup."
  :captain    => "What I steer with, what I steer around, and what I wait for."
  :fiddler    => "Two quick dances, with my instrument in between."
  :knight     => "My home, my weapon, my horse and my suit."
  :queen      => "Our order, our cloth, our color and our staff. We are waiting."
}
