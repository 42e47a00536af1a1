import random
import time
import ../shop/ticket { Ticket }
import ./helpers { job_after, picked_word, spelled }
import ./job { Job }

fn way_for(work: Job) -> List<Stroke>? { find_way(work.bar, work.wanted(), work.wipes_left()) }

fn is_match_after(take work: Job, way: [Stroke]) -> Bool {
  for made in way { work.play(made) }
  work.is_match()
}

test "there's no way past an overheated letter, or where no words would do" {
  expect way_for(job_after("moon", each("moons", "zoo", "no L Q N"))) is none
}

test "a way has one word or two if it can, and otherwise more" {
  (recipe, played, size) =
    each(("myself", "self", 1), ("soap trim mirror", "snips mortar", 2), ("clock noon", "colon", 3))
  work = job_after(recipe, played)
  way = way_for(work) else panic("there's a way")
  expect way.size == size and is_match_after(work, way)
}

test "any order's last two words can be made up for in two" (first: u16, second: u16, third: u16) {
  set_time_limit(120s)
  listed = dictionary.all_words()
  recipe = [first, second, third].map(pick => picked_word(pick, listed).text)
  work = job_after(recipe.join(" "), recipe[0])
  way = way_for(work) else panic("there's a way")
  expect way.size <= 2 and is_match_after(work, way)
}

test "whatever one wipe and one word make of a bar, a way of two strokes is found" (
  first: u16,
  second: u16,
  reach: u8,
) {
  set_time_limit(120s)
  listed = dictionary.all_words()
  [opening, closing] =
    [first, second].map(pick => picked_word(pick, listed).text) else panic("there are two")
  start = Int(opening[0] - 'a')
  var bar = Bar().after(opening)
  wanted = bar.wiped(Stretch.between(start, min(start + reach % 5, 25))).after(closing).pattern()
  way = find_way(bar, wanted, 1) else panic("there's a way")
  for made in way { bar = made.made_on(bar) }
  expect way.size <= 2 and bar.pattern() == wanted
}

// README.md gives the time for both. These are the ways that an unpruned search finds.
test "the slow bars that are known keep their ways" {
  set_time_limit(240s)
  (recipe, played, way) = each(
    (
      "coercing panned prevailing trawlers funky whooped wonky fulfillment detest confiding "
        + "investments hooded",
      "knaves sun",
      "demonstrations disagreeing compelled playfulness withdraw adjust",
    ),
    (
      "gunning panned prevailing trawlers funky ovations wonky iffy stationed unwise "
        + "investments hooded",
      "gent ovations unwise investments unwise armor sun",
      "padlocking J qualifying E expanded",
    ),
  )
  expect way_for(job_after(recipe, played)).map(found => spelled(found)) == way
}

// README.md gives these figures.
test "after one harmless word, every daily order of 2027 has a way, and nearly all by words alone" {
  set_time_limit(480s)
  first = time.Date { year: 2027, month: 1, day: 1 }
  var rng = random.new(1), found = 0, found_without_wipes = 0
  for day in first.through(time.Date { year: 2027, month: 12, day: 31 }) {
    var work = Job(Ticket.daily(day).order())
    harmless = usable_flames(work.wanted())
    work.play(:word(harmless[rng.below(harmless.size)].word))
    expect not work.is_overheated()
    if find_way(work.bar, work.wanted(), 0) is some(dry) {
      expect stroke.wipe_count(dry) == 0 and is_match_after(work, dry)
      found_without_wipes += 1
    }

    way = way_for(work) else continue
    expect is_match_after(work, way)
    found += 1
  }

  expect (found_without_wipes, found) == (360, 365)
}
