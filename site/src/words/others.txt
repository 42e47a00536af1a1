aback abacus abed ability ablaze ably aboard about above abroad abrupt absence absent absolute
abstract absurd abuzz abyss according accurate acme acne acrid across active actual actually acute
ad adept adjacent admit admits admitted ado adobe adrift ads advent adverse advice aerial afar
affable afield afire aflame afloat afoot afraid afresh aft after afterward again against agape
aghast agile aglow ago agog agony ah aha ahead ahem ahoy ajar akin alas albeit alchemy alcohol algae
algebra alight alike alive all allot allure almost alms aloft aloha alone along alongside aloof
aloud alpha alpine already also although alum always am amber amen amiable amid amidst amino amiss
ammo amok among amp ample amply amps an ancient and anew anger angrily angst anise annual anon
anonymous another anti anxiety anxious any anybody anyhow anymore anyone anything anyway anywhere
apart apiece app apparent applause apps apt aptly aqua arcane arctic ardent ardor are argon arid
aright arisen armor arose around art arts arty as ascent ashamed ashen ashore ashtray ashy aside
askew asleep astern astir astray astute at ate atomic atop attention attire auburn audible audio
august aural austere automatic available avid aware awash away awesome awful awhile awkward awl awls
awning awoke awry ax axis aye azure
baa bacon bad bade badly baggage bah balmy balsa bamboo banal bane banter barely barley barren basal
basalt basic basics basil basis be beady bearded beautiful became because beck bedding bedrock
bedside bedtime beef beefy been befell befit before began begin beginner beginning begins begun
behalf behavior beheld behind beige being beings below beneath benign bent bereft beset beside
besides best beta better between bevy beware beyond bile bilge billion binary binge bingo biology
bison bitten bitter bizarre blank blanks bled blew blight bliss blithe blitz blood blown boldly
bonny boredom boric born borne botany both bought bran brash brass bravely bravo brawn brazen bred
brie briefly brilliant brine brink briny brittle broccoli broke broken brought brunt brutal buffalo
built bulk burly burnt but by bye
cacao cacti cactus calf calico calmly calves came can candid canine canned cannot canny cans capable
capacity carbon careful carefully careless cargo carp casual cattle caught celery central ceramic
certain certainly chaff chaos charcoal chard cheddar cheerful chemistry chess chic child children
chili china chive chives chose chosen chow chrome cider cinch cinnamon citrus civic civil clearly
closely closure clothe clothes clothing clout clung cobalt cocoa cod coke combat commit commits
common commonly compact compel complex concise concrete concur confusion constant content contents
control controls corn correctly cosmic cosmos could coup courage covert crass crept crimson crisis
crucial cubic cud cult cur curio curious currently cyan
daily dais damask dapper dapple data daylight dead dealt dearly dearth debris debug decaf deceased
deceit decent decor deeply deer deficit definite deftly delicate delicious demise denial denim
dental derby desirable despite destiny deter deterred deters deuce devout dew dicey did different
difficult digital dignity dill din directly dirt discreet dismal distant distinct ditto diverse
divine do docile does doing done dope dormant dorsal dough dour down downs downy drank drawn dreamt
dregs drew driven droll dross drove drunk dual due dues dug duly dung durable during dusk dwelt
dynamic
each eager earnest easily east eastern eaten eaves ebony echo echoed echoes edible education eerily
effective effete efficient eh eider eight eighteen eighth eighty either elastic elderly eldest
electric electricity elegant eleven eleventh elf elfin eligible elite else elves emeritus emery emit
emits emitted endless enormous enough entire entirely epee epoch epochs equality equally equator
equine equinox equip equity ere ergo errant errata erratic especially essential eternal eternity
ether ethical ethos even evenly evens ever every everybody everyone everything evidence evident evil
evils ex exact exactly excel excellent excels except exclusive exempt exotic expel expels expensive
explicit expo extant exterior external extinct extol extreme
facial facile fairly faithful fallen fallow fame famed familiar famous far farther fatal fatigue
fatty fauna faux favorite fax fearful fearless fed federal feet feline felt fennel feral fertile
festive feta fetid fez fiat fickle fifteen fifty filly filth final finally finals finely finesse
finite first fiscal five fives flab flair flak flan flax fled flesh flew flora floral flown flu
fluent flung flux fob focal fodder foliage folio foolish foot for foray forbade forbid fore foreign
forever forgave forget forgets forgo forgot forgotten formal format former formula forte forth forty
forward fought four fours fourteen fourth fragile frantic freed freedom freely freight frequent
frigid fro frolic from froze frozen frugal fully fun fungi fungus furious furniture further fury
fusion futile fuzz
gaff gaga gaggle gaily gall galore gamma gamut garb garbage garish garlic gaunt gauze gave gee geese
generally generic generous genial gently genuine geography ghee gilt ginger gist given gladly glee
glib glob global gloom glut go gob goes going gold golden goldfish gone goo good goodbye goodness
goods gooey goose gorgeous gorse gory gosh gospel got gotten gout government gradual grammar granite
graphic grateful gravel gravity greatly greed grew grey grief grime grist grog grout grown growth
gruel guile guilt guise gunk
ha had haddock haiku hale half halfway halves handsome happily hardly hardware has haste hatred have
having havoc hay he health heard heather heavily heck hectic held helium hell hello hemp hence henna
her herbal here hereby herein heresy hero heroes heroic heroine hers herself hertz hewn hey hi hid
hidden highly him himself hind his hither hockey hollow homage homely homework honest honesty honey
hoof hooray hooves hopeful hopeless horrible horrid hostile hotly hourly how however hubbub huh
humane humid hummus humus hurrah hydrogen
ibex icily icky id identical idly idyll if iffy ilk ill illegal ills imaginary immediate immense
immune implicit important impossible impure in inane inborn incense incur indeed indigo indirect
indoor indoors inept inert inertia infer infers infinite info informal information inlaid inland
inlay inmate innate inner innocent insane inside instead intact intense interim internal internet
into invalid inverse inward iodine ionic iota irate ire ironic is it its itself
jaded jagged jargon jasmine jasper jazz jealous jeans jellyfish jovial joyful joyous judo jumbo junk
just justly jute
kale kaput karate karma keenly kelp ken kept ketchup khaki kin kindly kindness kindred kinds kinetic
kith knell knelt knew knife knives knowledge known kudos
laden laid lain lank lard largely larva larvae lastly lately latent lateral latex latter laughter
lava lavender lavish lawful lea leaden leaf leapt least led lee leery leeway left legal legally
legible leisure lemonade lenient lent less lesser lest lethal liable libel liberal lice lied lief
lien lieu life likewise limber limbo linear lingo lint lit literal lithe little liven livid lo loaf
loam loath loaves locally loch lochs logic logical lone lore lost loudly louse loyal loyalty lucid
luck luggage lunar lurid luster lye
ma macro made magenta magic magical magma main mainly mains maize malice malt man mango mania manic
manly many marine maroon marrow math matrix matte mauve max maximum may maybe mayhem me mead meager
meant meantime meanwhile media medial median medical medium melee men mental mercury mere merely
merrily met metallic metric mettle mica mice mid midday midnight midst mien miffed mildew mildly
military millet mimic mini minimal minimum minus mirth mischief misled mistaken mister mistook
mobile mocha modal moderate modern modest moisture molten monarch monarchs money mono monthly
moonlight moose moot morale more morn morose mosquito mosquitoes most mostly motley motto mouse
mousse mown much muck mud mulch mum mundane mush music musical musk muslin must mustard mutton
mutual my myriad myself mystic
nadir nah naive naked namely nary nasal natal national natty natural naval nay nearby nearly neatly
nebula necessary nectar needless negative neither neon nervous nether neutral never newly news next
nicely nigh nightly nil nine nines nineteen ninety nit nitrogen nits no nobly nobody none nonsense
nonstop nope nor normal normally north northern not notable nothing nougat nova now nowhere nuclear
null numb
oaken oases oasis oatmeal obese oblong obscure obtuse obvious occur occurred occurs ocher ochre
oddly odds of off offbeat offhand offset offside oft often oh oho okay okra olden omega ominous omit
omits omitted on once one ones oneself online only onto onus onward onyx oodles oops opaque openly
optic optical optics optional opus or oral ordinary organic original ornate other others otherwise
ouch ought our ours out outdo outdone outdoor outdoors outer outrun outs outset outside outward
outwit over overall overdo overdue overhead overlap overly overnight overseas overt ox oxen oxygen
ozone
pa paid painful pall paltry panic paprika par parallel parsley partial particular partly passive
past pate patience patrol peace peaceful peat peculiar people pep per perfect perhaps permit permits
personal pert pesto petite pewter physical physics pi pic pied piety pious pita pith placid plaid
plasma plastic pleasant plenty pliers plural plus plywood poetic poetry polar police political
pollen polo pomp poorly popcorn popular pork porous porridge portable positive possible possibly
postage postal potato potatoes potent pottery poultry poverty powerful pox practical precious
precise precisely precision prefer preferred prefers premier prep presence preset presto previous
prim primal primary prior pristine private probable probably program programs prominent prone pronto
propel proper properly prose proven prudent public puce punk puree purely purity purple putrid putty
qua quad qualm quantum quartz quasi quickly quid quietly quite quiz quizzed quizzes quorum
rabble rabid radial radiant radical radii radius radon ragged ran rancid random rang rapid rapidly
rapt rarely rarity rather rayon readable readily real really reasonable rebel rebels rebuilt rebut
recap recent recently reckless recur recurs redid redo redone refer referred refers refit regal
reggae regret regrets regular reindeer relevant reliable relief remade remiss remit remorse removal
renal renown repaid repel repels replete rerun reset resets resold respite restless retold retro
revenge revue rhubarb rice riches ridden rife right rightly rights rigid rigor rime risen roan
robust rode roe romantic rosemary rosin rotary rote rotten rotund rouge roughly royal royalty
rubbish rubble rugby rugged rum rural russet rustic ruthless rye
sacred sadly sadness safely safety saffron said sake salami saline saliva salmon same sang sanity
sank sans sass sat savage savvy sawdust sawn sax scalar scant scarlet scarves scenery scenic
scissors scram scree scuba scum seafood seashore seaside seaweed sec secrecy sedate seen seldom self
selfish selves semi sensible sensitive sent sepia serene series serious serrated sesame setup seven
sevens seventeen seventh seventy several sewn shaken shale shall sham she sheaf sheen sheep shelf
sherbet shod shone shook shorn shortly shorts should shown shrank shrunk shy shyly sic sideways
silent silica silicon silt silver silvery similar simply since sine singe singed single singles
sinister sis situate six sixes sixteen sixty slain slang sleet slender slept slew slid slightly
slime slippery slowly slung slunk slush sly slyly smitten smog smote snide so sober soccer social
sodden sodium softly software solace solar sold solely solemn somber some somebody somehow someone
something sometimes somewhat somewhere sonar sonic soot sop soprano sordid sorely sorrel sought
south southern soy spacious spaghetti spam spat spate special species specific sped spelt spent
spilt spinach spinal spiny spite spleen splendid spoken sprang sprat spree sprung spry spun staid
stamina stank starch starfish starlight starry stately static stature stead stealth stellar stench
sterile sterling stet stigma stilt stilts stoic stole stolen stolid stomach stood storage strata
strewn strictly strife strode strove struck strung stubborn stucco stuck stung stunk stupid stupor
suave sub sublime submit subs subset subtly such sudden suddenly suds suede suet sugary suitable
sulfur sullen sultry sundry sung sunk sunken sunlight sunlit sunshine super superb superior supple
supreme surely surplus surreal sushi swag swam swept swiftly swollen swore sworn swum swung sympathy
sync syntax
tacit tact tactile tad taffeta taffy taken talc tallow tandem tango tare tarot tartar tat taught
taupe teak technical tedious tedium teeth temp temperature ten tender tennis tens tenure tepee tepid
terrible terrific tetra than that the thee their theirs them themselves then thence there thereby
therefore therein thermal these theses thesis theta they thief thieves thine thinly thirteen thirty
this thorough those thou though three threes threw thrice thrift through thrown thru thus thy thyme
tidal tidings tiff tightly tights timeless timely timid tinder tine tines tinned tinsel tipsy
tireless to tobacco today tofu together told tomato tomatoes tomorrow tonal tongs tonight too took
tooth tor tore torn tornado torque torrid torte totally toward towards toxic toxin traffic tragic
trance tranquil transfer transit treacle treason treatise treatment trice tripe triple trivia
trivial trod trodden trope tropical trousers trout truly tundra turf turmoil turquoise tut tux twain
twee tweezers twelfth twelve twenty twice twilight twill twinge two twos typical typically
ugh uh ulna ultimate ultra um umber unable unaware unchanged uncut under underneath understood
underwater undid undo undone undue unduly unease uneasy uneaten uneven unfair unfed unfit unhappy
unhurt unique unison unity unjust unkind unknown unless unlike unlikely unlimited unlit unlucky
unmet unpaid unread unreal unrest unripe unruly unsafe unsaid unseen unsent unsold unstable unsung
unsure untidy until unto untold untrue unused unusual unwell unwise unwrap unzip up upbeat upheld
uphill upkeep upon upper upright uproar ups upset upsets upshot upside upstairs uptown upward urban
urbane urgent us usable useful useless usual usually utmost utopia utterly
vacant vainly valiant valid valor valuable vanilla vapid various vastly veal vellum velvet venom
verbal vermin vernal versus vertex vertical verve very veto vetoed vetted via viable vibrant vicious
vigor vim vinegar vintage vinyl violent viral virtual visible visual vital vivid vocal vogue volcano
voltage vortex
wan warily warmly warmth was watery we wealth webbed wee weekly welfare went wept were west western
wharf what whatever wheat when whence whenever where whereas wherein wherever whether whew whey
which while whilst whimsy whit whiz who whoa whoever whole wholly whom whorl whose why wicked wicker
widely wife wildlife wildly wile wiles winged wintry wireless wisdom wisely wistful with withdrew
within without wives wobbly woeful woke woken wolf wolves woman women won wonderful wonky wont
wooded wooden woolen woozy wore worn worse worst worth would wove woven wrath written wrong wrote
wrought wrung wry wryly
xenon xylem
yay ye yea yeah yearly yen yep yes yesterday yet yikes yoga yogi yon yonder yore you your yours
yourself yucca yuck yule yum
zeal zealous zen zest zeta zilch zinc
