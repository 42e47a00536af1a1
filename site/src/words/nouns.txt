abbey abbot abode academy accent accident accord ace acid acorn acre acrobat action activity actor
actress adage adder addition adjective admiral adult advantage adventure adverb affair afternoon
agate agency agenda agent agreement aide airline airport aisle album alcove alder ale algorithm
alias alibi alien alley alligator alloy almanac almond aloe alpaca alphabet altar alto amateur
amulet ancestor anchovy anemone angel angler animal ankle answer ant anteater antelope antenna
anthem antic antidote antique antler anvil apartment ape apex appetite apple appliance apricot apron
arbor arcade archer archive area arena argument aria ark armchair army aroma array arrow artery
article artist ash asp aspect aspen asset assistant aster asterisk athlete atlas atoll atom attic
attitude attorney attribute audience aunt aura author auto autumn avenue average avocado axe axiom
axle azalea
babe baboon baby bachelor backpack badge badger bagel baker bakery balcony bale ball ballad ballet
balloon ballot balm banana band bandana bandit bangle banjo banker banner banquet barb barber bard
barge barn barnacle baron barrel barrier barrow baseball basement basin basket bass bassoon batch
bath bathroom bathtub baton battery bay bazaar beach beacon bead beagle beak beaker bean beard
bearer beast beater beauty beaver bedroom bee beech beehive beer beet beetle beggar belief bell
belle belly belt bench beret berry berth bevel bib bicycle biker bin birch bird birth birthday
biscuit bishop bistro bit blackbird blacksmith blade blanket blazer blender blimp blister blizzard
blob bloc blouse blueberry boa boar boat bobbin bobcat body bog boiler bone bonfire bongo bonnet
bonus bookcase booklet boon booth boss bottom bough boulder boundary bounty bouquet bout bower boxer
boy bracelet bracket brain bramble brandy brat bread breadth breaker breakfast breath breeder breeze
brewer brewery briar brick bride bridge bridle brig brigade brim bristle broker bronze brooch brook
broom broth brother brow brownie browser brunch brute bucket buddy budget buffer buffet buggy bugle
builder building bulb bull bullet bumblebee bumper bun bunch bunk bunker bunny buoy bureau burger
burglar burner burr burrito bus bush bushel business butcher butler butterfly buttress buyer buzzard
buzzer byte
cab cabaret cabbage cabin cabinet cable cache cad caddy cadence cadet cafe cage cairn cake calendar
caller camel cameo camera campaign camper campus canal canary candidate candle candy cane cannon
canoe canopy canteen canvas canyon cape caper capital capsule captain caption captive car carafe
caramel carat caravan card cardigan cardinal career carnival carol carpenter carpet carriage carrier
carrot carton cartoon cascade case cashew cashier casino cask casket cassette castle cat catalog
catcher category caterpillar cathedral cauldron cave cavern cavity cedar ceiling cell cellar cello
cent century cereal ceremony chair chalet chalice chamber champ champion chance channel chap chapel
chapter character charade chariot charity charter chasm cheater checker cheek cheese cheetah chef
chemical chemist cherry chest chestnut chick chicken chief chimney chimp chin chocolate choice choir
chord chore chorus chum chunk church chute cicada cider cigar cinder cinema cipher circuit circus
cistern citadel citation citizen city clam clan clarinet clarion class classic clause clay cleaner
cleat cleaver clef cleft clerk client cliff climate climber clinic clipper cloak clock clod closet
cloth cloud clove clover clown club clue coal coast coaster cob cobbler cobra cobweb cockpit
cocktail coconut cocoon coda coffee coffer coffin cog cola collar colleague college collie colon
colonel colony colt column coma comedy comet comic comma committee community commuter company
compass component compound computer comrade concept concert conch condition condor conductor cone
constable consumer container contest context continent conversation convoy cookie cooler coop cooper
coot cop copper copse copyright coral cord core cork corner cornet corral corridor corset costume
cot cottage cotton couch cougar council counter country county couple coupon courier course cousin
cove cow coward cowboy cowl coyote crab cracker crag crane crate crater crayon creation creator
creature creed creek creeper crepe crescent crest crevasse crevice crew crib cricket crime critic
crocodile crocus crook crossword crucible crumb crust crutch crypt crystal cub cube cuckoo cucumber
cuff culprit culture cupboard cupcake curd curfew currant current curry cursor curtain cushion cusp
custard custom customer cutlass cutlet cutter cyclist cyclone cylinder cymbal cynic cypress
dachshund dad daddy daffodil dagger dahlia dairy daisy dale dalmatian dame dancer dandelion danger
dasher database daughter day deacon deadline dealer dean death debt debtor debut decade decal
decimal decision deck decoy deed defect defender defense degree deity deli dell delta demo demon den
dentist depot depth deputy descent desk dessert detective detour device devil diadem diagram dialect
dialog diamond diary dictionary difference digger digit dike dime dimple diner dinghy dinner
dinosaur diode diploma dipper direction director directory dirge disaster disc disco disease dish
disk distance district ditch ditty diva divan diver dividend division doctor document dodo doe dog
doily doll dollar dollop dolphin domain dome donkey donor donut door doorway dorm doughnut dove
dowel dozen dragon dragonfly drake dram drama drawer drawing dreamer dresser drifter driver driveway
droplet drought drug druid drummer dryer duchess duct dud dude duet duke dummy dumpling dune dungeon
duo duration duster duty duvet dwarf dynamo dynasty
eagle ear earl earring earth earthquake easel eater eclair eclipse economy eddy edict edifice
edition editor eel effect effigy effort egg eggplant ego egret elbow elder election elegy element
elephant elevator elixir elk elm embassy ember emblem emerald emergency emotion emperor empire
employee employer empress emu enamel encore ending enemy energy engine engineer engraver enigma
entity entrance entree entry envelope environment envoy enzyme eon epic episode equation era eraser
errand error essay essence estate ester estuary ethic euro eve evening event ewe ewer exam example
exception excess expense experiment expert explorer extension extent extra eyebrow eyelash eyelet
eyelid
fable fabric facade facet facility fact factor factory fad failure fairy faith falcon family famine
fanfare fang fantasy farce farmer farrier fate father faucet fault fawn feat feather fedora fee
feeder feeler feeling fellow felon female fen fencer fender fern ferret festival festoon fete fever
fiber fiction fiddler fief field fiend fiesta fife fifth fig fighter fin finale finch finger fir
firefly fireplace fist fixture fjord flagon flamingo flannel flask flea fleck fleece fleet flight
flint flipper floe floor florist flour flue fluid fluke flurry flute flyer foal foe folder folk
follower folly font food football footprint footstep forehead forest fort fortress fortune forum
fossil founder foundry fountain fowl fox foyer fraction fragment fraud freak freckle freezer frenzy
friar fridge friend frieze frigate fright frill fringe fritter frock frog frond front frontier fruit
function fund funnel fur furnace furrow future
gable gadget gaffe gait gala galaxy gale galleon gallery galley gallon gambit game gander gang gap
garage garden gardener gargoyle garland garment garnet garter gas gasket gate gateway gavel gazebo
gazelle gear gecko geek gem gene general generator genie genius genre gent geode gerbil germ geyser
ghost ghoul giant gibbon gift gig gill gin giraffe girder girl girth gizmo glacier glade gland glass
glen glider globe glory glove glyph gnat gnome gnu goal goalie goat goblet goblin god goddess goggle
golfer gondola gong gopher gorge gorilla gourd governor gown grain gram granary grandma grandpa
granny grape graph grass grasshopper grater grave gravy greeting grid griddle grille grocer grocery
groove grove grower grub grudge guardian guava guest guild guitar gulch gulf gull gully gum gun
guppy guru gust gut gutter guy gym
habit habitat hacker hag hair haircut hall hallway halo halter ham hamburger hamlet hammock hamster
handbag handful handler hangar hanger hare harmony harp harpoon hart hat hatchet hatter haven hawk
hazard haze hazel hazelnut headache header headland headline healer heart heartbeat hearth heater
heath heaven hedge hedgehog heel heifer height heir heist helicopter helix helm helmet helper hen
herald herb hermit heron herring hexagon highway hiker hill hilt hinge hip hippo history hive hoax
hob hobby hobo hog holder hole holiday holly home hood hoop hopper horizon hormone horn hornet
horror horse hose hospital hostel hostess hotel hound hour hovel hub hue hulk hull human hummingbird
hump hunch hundred hunk hunter hurdle hurricane husband husk husky hut hutch hybrid hydrant hyena
hymn hyphen
ibis iceberg icicle icon idea ideal identity idiom idler idol igloo iguana illness image imp impulse
inch incident income index industry infant inferno ingot initial injury inlet inn input inquiry
insect inset insider insight instance instant instinct instrument integer intent interface interior
intern interval inventor invoice ion iris irony island isle islet item ivory ivy
jack jackal jacket jackpot jade jaguar jamb janitor jar jaunt javelin jaw jay jeep jelly jersey
jester jetty jewel jeweler jiffy jig jigsaw job jockey jogger joiner joint joist joker journal
journey jowl joy jubilee judgment jug juggler juice jukebox jumper junction jungle junior juniper
juror jury justice
kangaroo kayak kazoo kebab keel keeper keg kennel kernel kestrel kettle key keyboard keyhole keyword
kidney killer kiln kilo kilt kimono kindle king kingdom kink kiosk kipper kit kitchen kite kitten
kitty kiwi knack knave knee knight knob knoll knuckle koala
lab lad ladder ladle lady ladybug lagoon lair lake lamb lamp lance lancet landlord landmark lane
language lantern lapel laptop larch larder lark lasagna laser lass lasso lath lathe latitude latte
lattice laundry laurel law lawn lawsuit lawyer layout leader leaflet league learner leather ledge
ledger leech leek leg legacy legend legion lemon lemur lender length lens lentil leopard lesson
letter lettuce levee lever liar liberty library lichen lid lifeboat lifetime lighter lighthouse
lilac lily limb lime linen liner lining lion lioness lip liquid listener liter liver lizard llama
lobby lobe lobster local locale location locker locket locksmith locust lode loft logo lollipop loon
lord loser loss lot lotion lottery lotus lout lover lozenge lullaby lump lunch lung lute luxury lynx
lyre lyric
macaw mace machine madam magazine mage maggot magician magnet magpie maid maiden mailbox major maker
male mall mallard mallet mama mammal mammoth manager mandolin mane manger manner manor mansion
mantel mantle manual maple marathon marble mare margin marina mariner marker marmot marriage marsh
marten martyr mascara mascot mason mass mast mat material matinee mattress maxim mayor maze meadow
meal meaning meat meatball mechanic mechanism medal medic medicine medley meeting melody melon
member meme memo memory mentor menu merchant mercy merger mermaid mesa message metal meteor meter
method metro microbe microwave middle midge mile miller million miner mineral minister mink minnow
minor minstrel minuet minute miracle mirage miser misery missile mission mist mite mitt mitten mixer
mixture moat mode modem module molar mole molecule mom moment monk monkey monsoon monster month mood
moon moor moral morning morsel mortal mortar mosaic mosque moss mote motel moth mother motif motion
motive motor mound mountain mouth mover movie mower muffin mug mule multiple mummy mural muscle
museum mushroom musician musket mussel mustang mutt muzzle mystery myth
nape napkin nation native nature navel navy neck necklace necktie needle neighbor nephew nerd nerve
nettle network neuron newspaper newt niche nickel nickname niece night nightmare ninja ninth noble
node noise nomad noodle nook noon noose norm nose nostril notation notebook notion noun novel novice
nozzle nuance nub nugget numeral nun nursery nut nutmeg nylon nymph
oaf oak oar oat oath obelisk oboe obstacle occasion ocean ocelot octagon octave octet octopus oddity
ode odor offense office officer official ogre ohm olive omelet omen onion onset opal opener opera
operation operator opinion opponent option oracle orange orangutan orator orb orca orchard orchestra
orchid ordeal ore organ origin oriole ornament orphan osprey ostrich otter ounce outcome outfit
outing outlaw outlet outpost output oval oven owl owner oxide oyster
package packet pact paddock padlock page pageant pagoda pail pain painter painting pajama pal palace
palate palette pallet palm pancake panda pane panel pang pansy panther pantry papa papaya paper
paperclip parable parachute paradox paragraph parameter parcel parent parish parka parlor parrot
parsnip parson particle partner party passage passenger passion passport password pasta pastel
pastime pastor pastry pasture patent path patient patio patriot patron pattern patty pavement
pavilion pawn payment pea peach peacock peanut pear pearl peasant pebble pecan pedestal pelican
pellet penalty pencil pendant penguin pennant penny pension peony pepper percent perfume peril
period person pest pestle petal petition petrel pew phantom phase pheasant phoenix photo phrase
pianist piano picket pickle picnic pie piece pier pig pigeon piglet pigment pike pilgrim pill pillar
pillow pimple pineapple pint pioneer pip piper pirate pistol piston pitcher pixel pixie pizza plague
planet plank planter plaque plate plateau platform platter player playground plaza plea pleasure
pleat plinth plover ploy plum plumber plume pod podium poem poet pointer poker pole policy polka
pond pony poodle pope poplar poppy porch pore porpoise port portal porter portion portrait posse
possum postcard poster posture posy potion potter pouch prairie prank prawn prayer preface prefix
premise present president pressure pretzel pride priest primate primer prince princess principal
principle printer priority prism prison prisoner prize pro problem product professor profile prong
pronoun proof property prophet proposal prospect protein protocol proton proverb province provision
prow proxy pub publisher puck pudding puddle puffin pulley pulpit puma pumpkin pun pup pupil puppet
puppy purpose purse pursuit pylon pyramid pyre python
quail quality quantity quark quarry quart quarter quartet quasar quay queen quest quiche quill quilt
quince quirk quota
rabbi rabbit raccoon racer racket radar radiator radio radish raffle raft rafter rag raider rail
railway rainbow raincoat raindrop raisin ramp rampart ranch ranger rapier rascal raspberry rat
ratchet ratio ration raven ravine ray razor reaction reader reality realm ream reaper receipt recess
recipe recipient recital recorder rector reed reef referee reference reflex refuge refugee regatta
regent regime region relation relative relic religion remainder remedy remnant rental renter replica
reporter reptile republic resident residue resin resistor resource response restaurant retailer
retina revenue reverie rhino rhythm rib ribbon riddle rider ridge riff rifle rift rill rim rind
ringer rink rite ritual rival river roach road robber robe robin robot rocker rocket rod rodent
rodeo rogue role roller romance roof rook rookie room rooster rope rose rosette roster rotor route
routine rover rower rubber ruby rudder ruff rug ruler rumor rump rune rung runner runt runway ruse
rut
saber sable sac sachet sack safari saga sage sailor saint salad salary sale salon saloon salsa salve
sandal sandbox sandwich sapling sapphire sardine sari sash satchel satellite satin satire sauce
saucer sauna sausage saver saxophone scab scallop scalp scalpel scandal scanner scarab scarecrow
scarf scene scent scepter scheme scholar school schooner science scientist scone scooter scope
scorpion scoundrel screen scribe script scroll sculptor scythe sea seagull seahorse seam seashell
second secret secretary sect section sector sedan sedge seeker seer seesaw segment seller senate
senator sender senior sensor sentence sentry sequel sequence sequin serenade serf sergeant serial
sermon serpent serum servant server service session settee setter setting settler sewer sextant
shack shaft shaker shallot shampoo shank shanty shard shark shawl sheath sheet shepherd sheriff shin
shingle shire shirt shoal shoe shoelace shopper shore shortage shot shoulder shrew shrimp shrine
shroud shrub shutter shuttle sibling sickle sidewalk siege sierra siesta sieve signature silk sill
silo simile sinew singer sinus sir sire siren sister sitar site sitter situation sixth skater skein
skeleton skewer skier skiff skill skillet skipper skirt skit skull skunk sky skyline slab slat slate
sled sledge sleeper sleeve sleigh sleuth slider slipper sliver sloe slogan sloop sloth slug slum
smith smithy smock snail snake snapper sneaker snippet snob snout snowball snowflake soap society
sock socket sod soda sofa soldier sole solid solo solution son sonata song songbird sonnet sorbet
sorrow soul soup source souvenir spa spaceship spade spaniel spanner sparrow spasm spatula speaker
spear specimen speck speech sphere sphinx spider spine spinner spire spirit splinter spoke sponge
spool spoon spore sport spouse sprig sprite spruce spud squad squall squid squire squirrel stable
stadium staff stag stair staircase stallion stamen stance standard stanza starling starter statement
station statue status statute stave steak steamer steed steel steeple stein stencil steppe stereo
steward sticker stile stinger stint stoat stocking stone stool stopper stork story stove strait
stranger strategy straw strawberry street strength stretcher stripe structure strudel strut stud
student studio stump stunt sty subject submarine substance suburb subway success suffix sugar
suitcase suite suitor sultan summary summer summit sunbeam sundae sundial sunflower sunrise sunset
supper surfer surgeon surname swamp swan swatch sweater sword syllable symbol symptom syringe syrup
system
tab tabby table tablet taboo taco tactic tadpole tail tailor taker tale talent talon tang tangent
tangerine tank tankard tanker tanner tapestry tapir tariff tarn tarp tart tartan task tassel taster
tattoo tavern taxi tea teacher teacup teal team teapot teaser teaspoon teddy teen teenager telephone
telescope television teller tempest template temple tempo tenant tendency tendon tendril tenet tenor
tension tent tentacle tenth term terminal termite tern terrace terrain terrier territory terror
tester text textbook textile texture theater theft theme theorem theory therapy thicket thigh
thimble thing thinker third thistle thorn thought thousand threat throat throne throng thrush thumb
tiara tic ticket tidbit tide tier tiger timber timer tin tinge tissue titan title toad toaster
toddler toe toffee toga toilet token toll tomb tome ton tone tongue tonic tonsil tool toothbrush
topaz topic torch torrent torso tort tortilla tortoise tot totem toucan tourist towel tower town toy
tract tractor trademark trader tradition tragedy trailer trainee trainer trait traitor tram trapeze
traveler trawler tray treaty treble tree trellis tremor trench trend tress trestle triad trial
triangle tribe tribute trident trifle trinket trio triplet tripod triumph troll trolley trombone
troop trooper trophy tropic trough troupe trowel truant truce truck truffle trumpet trunk truss
trustee truth tsar tub tuba tube tuber tuft tugboat tulip tumbler tummy tuna tuner tunic tunnel
turban turbine tureen turkey turnip turret turtle tusk tutor tutu tuxedo tweed twig twin tycoon
typhoon typist typo tyrant
udder ukulele ulcer umbrella umpire uncle unicorn uniform union unit universe university urchin urn
usage user utensil utility
vacancy vacation vaccine vale valet valley valve vampire van vandal vane vanity vapor variable
variant variety vase vassal vat vector vegan vegetable vehicle vein vendor veneer venue veranda verb
verdict verge verse version vessel vest vet veteran viaduct vial vibe vicar vice victim victor
victory video viewer vigil villa village villain vine vineyard viola violet violin viper virtue
virus visa vise vision visitor visor vista vitamin vixen vole volley volt volume voter voucher vowel
voyage vulture
wad wader wafer waffle wagon waif waist waiter waitress walker wall wallaby wallet walnut walrus
wand war warbler ward warden wardrobe ware warning warranty warren warrior wart washer wasp
waterfall watermelon watt way weakness weapon weasel weaver web website wedding week weekday weekend
weevil weight weir welder well welt whale wheel whelk whim whisker wick wicket widget widow width
wig willow windmill window wine wing winner winter wisp wit witch wizard woe wok wombat wood
woodland woodpecker wool word worker workshop world worm wrapper wreath wren wretch wrist writer
xylophone
yacht yak yam yard yarn year yeast yeti yew yogurt yoke yolk youth yurt
zealot zebra zenith zephyr zeppelin zero zigzag zinnia zipper zither zodiac zombie zone zoo zucchini
