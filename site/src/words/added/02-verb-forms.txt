abstracted abstracting abstracts accented accenting accorded admitting adventured adventuring allots
allotted allotting alloyed alloying allured allures alluring archived archiving armored armoring
armors arrayed arraying attired attires attiring attributed attributing authored authoring averaged
averaging axed axing babied babying backpacked backpacking badgered badgering balding baled baling
balled balling ballooned ballooning balloted balloting banding bantered bantering banters barbed
barged barging barreled barreling batched batching bayed baying beached beaching beaded beading
beefed beefing beefs befits befitted befitting belled bellied belling bellying belted belting
benched benching berthed berthing besets besetting bested besting bests bettered bettering betters
beveled beveling bicycled bicycling binged bingeing binges binging binned binning birthed birthing
blacked blacking blacks bladed blanked blanketed blanketing blanking blighted blighting blights
blinded blinding blinds blitzed blitzes blitzing blued blues bluing blunted blunting blunts boated
boating bodied bogged bogging boned boning bossed bossing bottomed bottoming bracketed bracketing
braved braves braving breaded breading breakfasted breakfasting breezed breezing bricked bricking
bridged bridging bridled bridling briefed briefing briefs brimmed brimming brined brines brining
bristled bristling bronzed bronzing brooked brooking browned browning browns budgeted budgeting
buffered buffering buffeted buffeting bugled bugling bulked bulking bulks bunched bunching bunked
bunking buoyed buoying bused busied busies busing bussed bussing busying butchered butchering
buttressed buttressing cabled cabling cached caching caddied caddying caged caging caked caking
calmed calming calms campaigned campaigning candied candying caned caning canning canoed canoeing
capered capering captained captaining captioned captioning carded carding careered careering caroled
caroling carped carpeted carpeting carping carps cascaded cascading cased casing cataloged
cataloging chaired chairing championed championing chanced chancing channeled channeling chapped
chapping chartered chartering checkered chorused chorusing chromed chromes chroming chunked chunking
cinched cinches cinching clammed clamming classed classing cleaning cleans clearing clears clerked
clerking cloaked cloaking clocked clocking closeted clothed clouded clouding clouted clouting clouts
clubbed clubbing clued cluing coasted coasting cocooned cocooning collared collaring combated
combating combats committed committing compacted compacting compacts compelled compelling compels
compounded compounding concerted concurred concurring concurs conditioned conditioning coned coning
contented contenting contested contesting controlled controlling convoyed convoying cooped cooping
copped copping copyrighted copyrighting corded cording cored coring corked corking cornered
cornering corralled corralling costumed costuming couched couching countered countering coupled
coupling coursed coursing cowed cowing cozied cozies cozying craned craning crated cratered
cratering crating crested cresting crewed crewing cribbed cribbing crisped crisping crisps crooked
crooking crusted crusting cubed cubing cuffed cuffing cultured culturing curried currying curtained
curtaining cushioned cushioning damped damping damps dappled dapples dappling debugged debugging
debugs debuted debuting decked decking decoyed decoying deeding defected defecting deterring
detoured detouring diagrammed diagramming dimmed dimming dimpled dimpling dims dirtied dirties
dirtying diseased dished dishing distanced distancing ditched ditching divined divines divining
dizzied dizzies dizzying doctored doctoring documented documenting dogged dogging domed downed
downing drugged drugging dulled dulling dulls dumbed dumbing dumbs dwarfed dwarfing echoing eclipsed
eclipsing effected effecting egged egging elbowed elbowing emitting enameled enameling engineered
engineering equipped equipping equips evened evidenced evidences evidencing exacted exacting exacts
excelled excelling exempted exempting exempts expelled expelling experimented experimenting extolled
extolling extols fabled faceted factored factoring fainted fainting faints fanged fasted fasting
fasts fathered fathering fatigued fatigues fatiguing faulted faulting fawned fawning faxed faxes
faxing feathered feathering ferreted ferreting festooned festooning fevered fielded fielding fined
fines finessed finesses finessing fingered fingering fining finned firmed firming firms flecked
flecking fleeced fleecing fleshed fleshes fleshing floored flooring floured flouring fluted fluting
footed footing foots forayed foraying forays forbidden forbidding forbids forgetting forgoes
forgoing formats formatted formatting forwarded forwarding forwards fouled fouling fouls foxed
foxing fragmented fragmenting freaked freaking freckled freckling freeing frees frenzied frequented
frequenting frequents frilled fringed fringing frittered frittering frolicked frolicking frolics
fronted fronting fruited fruiting functioned functioning funded funding funneled funneling furrowed
furrowing gabled galled galling galls gamed gaming ganged ganging garbed garbing garbs gardened
gardening garlanded garlanding gassed gassing gated gating ghosted ghosting gifted gifting gloried
glorying gloved gloving gorged gorging gowned grained graphed graphing graveled gravels grayed
graying grays greened greening greens grooved grooving grossed grosses grossing grubbed grubbing
grudged grudging gummed gumming gunned gunning gusted gusting gutted guttered guttering gutting
hammed hamming harped harping harpooned harpooning hawked hawking hazarded hazarding hazed hazing
headlined headlining hedging heeled heeling heralded heralding hinged hinging hoaxed hoaxing hogged
hogging holed holidayed holidaying holing hollowed hollowing hollows homed homing honeyed hooded
hoofed horned horsed horsing hosed hosing hounded hounding hued hulled hulling humbled humbles
humbling humped humping hunched hunching hurdled hurdling husked husking imaged imaging inched
inching incurred incurring incurs indexed indexing inferred inferring initialed initialing inlays
inputting interfaced interfacing interned interning invoiced invoicing jacked jacketed jacking jawed
jawing jazzed jazzes jazzing jellied jeweled jockeyed jockeying jointed journeyed journeying juiced
juicing junked junking junks kayaked kayaking keeled keeling kenneled kenneling keyed keying kinked
kinking kitted kitting kneed kneeing knifed knifes knifing knighted knighting knuckled knuckling
ladled ladling larded larding lards lassoed lassoing latticed lavished lavishes lavishing leafed
leafing leafs leeched leeching legged lettered lettering levered levering libeled libeling libels
lidded lighted limbered limbering limbers lipped loafed loafing loafs lobbied lobbying lofted
lofting loosed looses loosing lorded lording lucked lucking lucks lumped lumping lunched lunching
machined machining majored majoring manned manning mans marbled marbling marooned marooning maroons
martyred martyring massed massing maxed maxes maxing mellowed mellowing mellows mentored mentoring
messaged messaging metered metering microwaved microwaving mildewed mildewing mildews mimicked
mimicking mimics ministered ministering mooned mooning moored mooring mortared mortaring mothered
mothering motioned motioning motored motoring mounded mounding moused mouses mousing mouthed
mouthing muddied muddies muddying mugged mugging mulched mulches mulching muscled muscling
mushroomed mushrooming narrowed narrowing narrows neared nearing nears needled needling neighbored
neighboring nerved nerving nettled nettling networked networking nicknamed nicknaming nosed nosing
numbed numbing numbs obscured obscures obscuring occasioned occasioning occurring offsets offsetting
okayed okaying okays omitting ornamented ornamenting orphaned orphaning outdid outdoes outdoing
outed outfitted outfitting outlawed outlawing outputting outran outrunning outruns outwits outwitted
outwitting overdid overdoes overdoing overdone overlapped overlapping overlaps packaged packaging
padlocked padlocking paged paging pained paining paled pales paling palmed palming paneled paneling
panicked panicking panics papered papering parachuted parachuting paralleled paralleling parallels
parceled parceling parented parenting parroted parroting partied partnered partnering partying
pastured pasturing patented patenting patrolled patrolling patrols patterned patterning pawned
pawning pebbled penciled penciling pensioned pensioning peopled peoples peopling pepped peppered
peppering pepping peps perfected perfecting perfects perfumed perfuming permitted permitting
petitioned petitioning phased phasing phrased phrasing picketed picketing pickled pickling picnicked
picnicking pieced piecing pigged pigging pigmented pimpled pioneered pioneering pirated pirating
plagued plaguing plateaued plateauing plated plating pleated pleating plumed pluming plumped
plumping plumps poled policed polices policing poling pored poring ported porting portioned
portioning postured posturing pranked pranking prefaced prefacing preferring prefixed prefixing
prepped prepping preps presented presenting pressured pressuring prided priding prized prizing
profiled profiling programmed programming proofed proofing propelled propelling propels puddled
puddling punned punning pureed pureeing purees pursed pursing quailed quailing quarried quarrying
quartered quartering quieted quieting quiets quilted quilting quizzing radioed radioing raffled
raffling railed railing ramped ramping ranched ranching ratcheted ratcheting rationed rationing
readied readies readying reamed reaming rebelled rebelling rebuts rebutted rebutting recapped
recapping recaps recessed recessing recurred recurring redoes redoing refereed refereeing referenced
referencing referring refits refitted refitting regretted regretting remedied remedying remits
remitted remitting repelled repelling rerunning reruns resetting revenged revenges revenging ribbed
ribbing riddled riddling ridged riffed riffing rifled rifling righted righting rimmed rimming robed
robing rocketed rocketing romanced romancing roofed roofing roomed rooming roped roping roughed
roughing roughs rumored rutted rutting sacked sacking salaried salved salving sandwiched sandwiching
savaged savages savaging scabbed scabbing scalloped scalloping scalped scalping scarfed scarfing
scented scenting schemed scheming schooled schooling scoped scoping scrammed scramming scrams
screened screening scripted scripting scrolled scrolling scythed scything seamed seaming seconded
seconding sectioned sectioning sedated sedates sedating seesawed seesawing segmented segmenting
sentenced sentencing sequenced sequencing serenaded serenading serviced servicing shafted shafting
shammed shamming shampooed shampooing shams sheeted sheeting shepherded shepherding shied shies
shingled shingling shoeing shored shoring shorted shorting shouldered shouldering shrilled shrilling
shrills shrouded shrouding shuttered shuttering shuttled shuttling shying sieved sieving silted
silting silts silvered silvering silvers singeing singes singled singling sired siring sited siting
situated situates situating skewered skewering skilled skirted skirting slacked slacking slacks
slated slating sleeted sleeting sleets sleeved sleuthed sleuthing slicked slicking slicks slimed
slimes sliming slimmed slimming slims slugged slugging slummed slumming smarted smarting smarts
smoothed smoothing smooths snaked snaking snowballed snowballing soaped soaping sobered sobering
sobers socked socking soldiered soldiering soled soloed soloing sopped sopping sops sorrowed
sorrowing sourced sourcing soured souring sours spammed spamming spams speared spearing spirited
spiriting spited spites spiting splintered splintering sponged sponging spooled spooling spooned
spooning sported sporting spruced sprucing squalled squalling squirreled squirreling stabled
stabling staffed staffing starched starches starching stationed stationing steadied steadies
steadying steeled steeling stenciled stenciling stewarded stewarding stilled stilling stills stilted
stinted stinting stomached stomaching stomachs stoned stoning striped striping structured
structuring strutted strutting studded studding stumped stumping stunted stunting subbed subbing
subjected subjecting submits submitted submitting sugared sugaring swamped swamping synced syncing
syncs tabbed tabbing tabled tabling tailed tailing tailored tailoring talented tangoed tangos tanked
tanking tasked tasking tattooed tattooing taxied taxiing teamed teaming telephoned telephoning
telescoped telescoping tendered tendering tenders tensed tenses tensing tented tenting tenured
termed terming terraced terracing texted texting textured texturing themed thinned thinning thins
thronged thronging thumbed thumbing ticketed ticketing tided tiding tiered timbered tinged tinning
titled titling toed toeing toned toning torched torching torqued torques torquing toughed toughing
toughs toweled toweling towered towering trademarked trademarking trafficked trafficking traffics
transferred transferring transfers transited transiting transits trebled trebling trenched trenching
trifled trifling tripled triples tripling triumphed triumphing trolled trolling trooped trooping
trucked trucking trued trues truing trumpeted trumpeting trussed trussing tubing tufted tufting
tunneled tunneling turfed turfing turfs tutored tutoring umpired umpiring undoes undoing uniformed
unwrapped unwrapping unwraps unzipped unzipping unzips upped upping upsetting vacationed vacationing
veined veneered veneering verged verging vested vesting vetoes vetoing vetting volleyed volleying
voyaged voyaging wadded wadding waffled waffling walled walling warded warding warred warring
wearied wearies wearying weaseled weaseling webbing weighted weighting welled welling wets wetted
wetting whaling wheeled wheeling whiskered whizzed whizzes whizzing widowed wintered wintering
wolfed wolfing wolfs worded wording wormed worming wreathed wronged wronging wrongs yachting yakked
yakking yellowed yellowing yellows yoked yoking zeroed zeroes zeroing zigzagged zigzagging zippered
zippering zoned zoning
