abandon abate abide abolish abound absorb abuse accede accept access accompany account accuse ache
achieve acquire act adapt add addle address adhere adjust admire adopt adore adorn advance advise
affect affirm affix afford age agree aid ail aim air alarm alert align allay allege allow allude
ally alter alternate amass amaze amble ambush amend amount amuse analyze anchor anger angle anneal
annex announce annoy answer appeal appear appease append applaud apply appoint approach approve arc
arch argue arm arrange arrest arrive ascend ask aspire assemble assent assert assess assign assist
assume assure astonish atone attach attack attain attempt attend attest attract auction audit avail
avenge avert avoid await awaken award awe
babble back baffle bag bail bait bake balance balk ban bandage bang banish bank bar bare bargain
bark barter base bash bask baste bat bathe batter battle bawl beam beckon bed beep beg behave belch
believe bellow belong benefit bestow betray bias bicker bide bike bill billow blab blame blanch
blare blast blaze bleach bleat bleep blend bless blink blip blister bloat block blog bloom blossom
blot bluff blunder blur blurt blush board boast bob bode boggle boil bolster bolt bomb bond boo book
boom boost boot bop border bore borrow botch bother bottle bounce bound bow bowl box brace brag
braid braise brake branch brand brawl bray breach breathe brew bribe brighten broil brood browse
bruise brush bubble buck buckle bud budge buff bug bulge bully bumble bump bundle burden burn
burnish burp burrow bury bust bustle butt butter button buzz bypass
cackle cadge calculate call camp cancel canter cap capture care caress carry cart carve cash cater
cause caution caw cease cede celebrate cement center chafe chain chalk challenge change chant char
charge charm chart chase chat chatter cheat check cheep cheer cherish chew chide chill chime chip
chirp chisel choke chomp chop chuck chuckle chug churn circle cite claim clamber clamp clang clank
clap clash clasp clatter claw cleanse cleave clench click climb clinch clink clip clog clone close
clot cluck clump cluster clutch clutter coach coat coax cobble coddle code coerce coil coin collapse
collect collide color comb combine comfort command comment compare compete compile complain complete
comply compose compute conceal concede concern conclude concoct conduct confess confide confine
confirm conflict confuse connect conquer consent consider consist console construct consult consume
contact contain contend continue contract contrast convert convey convince coo cook cope copy
correct corrode cough count court cover covet cower crack crackle cradle craft cram cramp crank
crash crave crawl craze creak cream crease create credit crimp cringe croak crochet croon crop cross
crouch crow crowd crown cruise crumble crumple crunch crush cry cuddle cue cull cup curb curdle cure
curl curse curve cycle
dab dabble dally dam damage dampen dance dangle dare darken darn dart dash date daub daunt dawdle
dawn daze dazzle deaden deafen debate debit decay deceive decide declare decline decode decorate
decrease decree dedicate deduce deduct deem deepen deface default defeat defend define deflate
deflect deform defy deify delay delete delight deliver delude deluge delve demand denote dent deny
depart depend depict deplete deploy deposit deprive derail deride derive descend describe desert
deserve design desire desist despair destroy detach detail detain detect determine detest develop
devise devote devour dial dice dictate die diet differ diffuse digest dilate dilute dine ding dip
direct disable disagree disappear discard discover discuss disguise dislike dismay dismiss display
dispute dissent dissolve distort distract distress disturb dither dive divert divide dock dodder
dodge doff dole don donate doodle doom dose dot dote double doubt douse download doze draft drag
drain drape drawl dread dream dredge drench dress dribble drift drill drip drizzle drone drool droop
drop drown drum dry dub duck duel dump dunk dupe duplicate dust dwindle dye
earn ease ebb eddy edge edify edit educate efface eject eke elapse elate elect elevate elicit elope
elude email embark embody emboss embrace emerge emote employ empty emulate enable enact enchant
enclose encode encounter encourage end endear endorse endow endure enforce engage engrave engulf
enhance enjoy enlarge enlist enrage enrich enroll ensue ensure entail enter entertain entice entrust
envy equal equate erase erect erode err erupt escape escort establish esteem estimate etch evade
evaluate evict evoke evolve exalt examine exceed exchange excite exclaim exclude excuse execute
exercise exert exhale exhaust exhibit exile exist exit expand expect experience expire explain
explode exploit explore export expose express extend extract exude exult eye
face fade fail fake falter fan fancy fare farm fashion fasten fathom fatten favor faze fear feast
feature feign feint fell fence fend ferment ferry fester fetch fetter feud fib fiddle fidget figure
file fill film filter finance finish fire fish fit fix fizz fizzle flag flail flake flame flank flap
flare flash flatten flatter flaunt flavor flaw flex flick flicker flinch flip flirt flit float flock
flog flood flop floss flourish flout flow flower fluff flush fluster flutter foam focus fog foil
fold follow fool forage force ford forfeit forge fork form foster found frame fray fret frighten
frisk frost froth frown fry fudge fuel fulfill fumble fume furl furnish fuse fuss
gab gabble gad gag gain gallop gamble gape garble gargle garner garnish gash gasp gather gauge gawk
gaze gel generate gesture giggle gild gird glance glare glaze gleam glean glide glimmer glimpse
glint glisten glitter gloat gloss glow glue gnash gnaw goad gobble goggle golf goof gore gossip
gouge govern grab grace grade graduate graft grant grapple grasp grate graze grease greet grieve
grill grimace grin grip gripe grit groan groom grope ground group grouse growl grumble grunt
guarantee guard guess guide gulp gurgle gush guzzle
hack haggle hail halt halve hammer hamper hand handle happen harass harbor harden hark harm harness
harvest hash hassle hasten hatch hate haul haunt head heal heap heat heave heckle heed heft help hem
herd hesitate hew hex hike hinder hint hire hiss hitch hoard hobble hoe hoist holler hone honk honor
hook hoot hop hope host house hover howl huddle huff hug hum humor hunger hunt hurl hurry hurtle
hush hustle hype
ice identify idle ignite ignore imagine imbue imitate immerse impact impair impart impede implement
implore imply import impose impress improve incite incline include increase indent indicate induce
indulge infect infest inflate influence inform infuse inhabit inhale inherit initiate inject injure
ink inquire insert insist inspect inspire install instruct insult insure intend interest interpret
interrupt interview introduce intrude invade invent invert invest invite invoke involve irk iron
irritate isolate issue itch iterate
jab jabber jail jam jangle jeer jerk jest jet jibe jiggle jilt jingle jinx jive jog join joke jolt
jostle jot joust judge juggle jumble jump justify jut
kick kid kill kindle kiss knead knit knock knot
label labor lace lack lag lament lance land lap lapse lash last latch lather laud laugh launch layer
laze leach leak lean leap learn lease leash lecture leer lessen level levy license lick lie lift
lighten like liken lilt limit limp line linger link lisp list listen litter live load loan loathe
lob locate lock lodge log loiter loll long look loom loop loosen loot lop lope lounge love lower lug
lull lumber lunge lurch lure lurk
magnify mail maim maintain manage mangle map mar march mark market marry marvel mash mask massage
master mat match mate matter mature maul measure meddle meld melt menace mend mention meow merge
merit mesh mess mete mew migrate milk mill mime mince mind mine mingle mint mire mirror miss misuse
mix moan mob mock model modify moisten mold molt monitor moo mop mope mount mourn move mow muck
muddle muffle mull multiply mumble munch murder murmur muse muster mutate mute mutter
nab nag nail name nap narrate need negate neglect neigh nest nestle net nibble nick nip nod notch
note notice notify nourish nudge number nurse nurture nuzzle
obey object oblige observe obsess obstruct obtain occupy offend offer ogle oil ooze open operate
oppose opt orate orbit ordain order organize orient oust outline outlive overflow overheat owe own
pace pacify pack pad paddle paint pair pamper pan pant parade parch pardon pare park parry parse
part pass paste pat patch patter pause pave paw peak peal peck pedal peddle peek peel peep peer
peeve peg pelt pen perceive perch perform perish perk persist persuade peruse pester pet phone pick
picture pierce pile pilfer pilot pin pinch pine ping pipe pit pitch pity pivot place plait plan
plane plant plaster play plead please pledge plod plop plot plow pluck plug plumb plunder plunge ply
poach pocket point poise poison poke polish poll pollute ponder pool pop portray pose position
possess post postpone pot pounce pound pour pout powder power practice praise prance pray preach
precede predict preen preheat prepare preserve preside press presume pretend prevail prevent preview
prey price prick prime print probe proceed process prod produce profess profit progress prohibit
project promise promote prompt prop propose prosper protect protest prove provide provoke prowl
prune pry publish pucker puff pull pulp pulse pump punch punish punt purchase purge purify purr
pursue push putt puzzle
quack quaff quake qualify quarrel quash quaver quell quench query quest question queue quibble
quicken quip quiver quote
race rack radiate raft rage raid rain raise rake rally ram ramble range rank ransom rant rap rasp
rate rattle ravage rave raze reach react realize reap rear reason reassess rebuke recall recede
receive recite reckon reclaim recline recognize recoil recommend record recount recover recreate
recruit recycle redden redeem redress reduce reek reel reenter refill refine reflect reform refrain
refresh refund refuse refute regain regale regard register regress rehearse reheat reign rein reject
rejoice rejoin relate relax relay release relent relieve relish relive reload rely remain remark
remember remind remove rename render renew rent reopen reorder repair repeal repeat repent replace
replay reply report repose represent repress reproduce request require rescue research resemble
resent reserve reside resign resist resolve resort respect respond rest restart restate restore
restrain restrict result resume retail retain retest retire retort retrace retract retreat retrieve
retry return reunite reuse rev reveal revel revere reverse revert review revise revive revoke revolt
revolve reward rhyme rig rile rinse riot rip ripen ripple risk rivet roam roar roast rob rock roll
romp roost root rot rotate round rouse rout rove row rub rue ruffle ruin rule rumble rummage rush
rust rustle
sadden saddle sag sail salt salute salvage sample sand sap sass sate satisfy saunter save savor saw
scald scale scam scamper scan scar scare scatter schedule scoff scold scoop scoot scorch score scorn
scour scout scowl scramble scrap scrape scratch scrawl scream screech screw scribble scrimp scrub
scuff sculpt scurry scuttle seal sear search season seat secede secure seed seem seep seethe seize
select sense separate serve settle sever sew shade shadow shame shape share sharpen shatter shave
shear shell shelter shelve shield shift shimmer shine ship shirk shiver shock shoo shop shorten
shout shove shovel show shower shred shriek shrug shudder shuffle shun shunt shush side sidle sift
sigh sight sign signal silence simmer simulate sin sip size sizzle skate sketch skew ski skid skim
skimp skin skip skitter skulk slake slam slant slap slash sled slice slip slither slog slop slope
slosh slot slouch slow slumber slump slur slurp smack smash smear smell smelt smile smirk smoke
smolder smother smudge smuggle snack snag snap snare snarl snatch sneak sneer sneeze snicker sniff
snip snipe snoop snooze snore snort snow snub snuff snuggle soak soar sob soften soil solder solve
soothe sort sound sow space span spar spare spark sparkle spatter spawn specify spell spew spice
spike spill spiral splash splay splice spoil sponsor spoof spook spot spout sprain sprawl spray
sprinkle sprint sprout spur spurn spurt sputter spy square squash squat squawk squeak squeal squeeze
squint squirm squirt stab stack stage stagger stain stake stalk stall stammer stamp staple star
stare start startle starve stash state stay steam steep steer stem step stew stiffen stifle stir
stitch stock stoke stomp stoop stop store storm stow strain strand strap stray streak stream stress
stretch strew strip stroke stroll struggle strum stub study stuff stumble stun stutter style subdue
subside subtract succeed suck sue suffer suffice suggest suit sulk sully sum summon sun sup supply
support suppose suppress surf surface surge surpass surprise surrender surround survey survive
suspect suspend sustain swab swagger swallow swap swarm swat sway sweat sweeten swell swelter swerve
swig swill swindle swipe swirl swish switch swivel swoon swoop
tack tackle tag taint talk tally tame tamp tamper tan tangle tap tape taper tar target tarnish tarry
taste tat tatter tattle taunt tax tease tee teem teeter teethe temper tempt tend terminate terrify
test testify tether thank thatch thaw thicken thirst thrash thread threaten thresh thrill thrive
throb thrum thud thump thunder thwart tick tickle tidy tie tighten tile till tilt time tingle tinker
tinkle tint tip tiptoe tire tithe titter toast toddle toggle toil toll toot top topple torment toss
total tote totter touch tour tout tow toy trace track trade trail train tramp trample transform
translate transport trap trash travel trawl treasure treat trek tremble trend trick trickle trigger
trill trim trip trot trouble trudge trump trundle trust try tuck tug tumble tune turn tussle tut
twang tweak tweet twiddle twine twinkle twirl twist twitch twitter type
uncover underline undress unearth unfold unfurl unify unite unleash unload unlock unpack unravel
unroll unseat untie unveil update upend upgrade uproot urge use usher usurp utter
vacate vacuum value vanish varnish vary vault veer veil vend vent venture verify vex vibrate vie
view visit voice void volunteer vote vouch vow
waddle wade waft wag wage wager waggle wail wait waive waken walk wallow waltz wander wane want
warble warm warn warp wash waste watch water wave waver wax weaken wean weather wedge weed weigh
welcome weld wend whack wheeze whet whiff whimper whine whinny whip whir whirl whisk whisper whistle
whiten whittle whoop widen wield wiggle will wilt wince winch wing wink wipe wire wish wither
witness wobble wonder woo woof work worry worsen worship wound wow wrangle wrap wreak wreck wrench
wrest wrestle wriggle wrinkle writhe
yank yap yaw yawn yearn yell yelp yield yip yodel yowl
zap zing zip zoom
