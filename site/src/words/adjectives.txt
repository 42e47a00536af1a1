able airy angry
baggy bald bare big black bland bleak blind blond blue blunt bold bony bossy brainy brave breezy
brief bright brisk broad brown bulky bumpy bushy busy
calm catchy cheap cheeky cheery cheesy chewy chilly choppy chubby chunky classy clean clear clever
close cloudy clumsy coarse cold cool corny costly coy cozy crafty cranky crazy creamy creepy crisp
crispy crude cruel crunchy crusty curly curt cute
daft dainty damp dandy dank dark deadly deaf dear deep deft dense dewy dim dingy dire dirty dizzy
drab dreamy dreary dressy drowsy dry dull dumb dusky dusty
early earthy easy edgy eerie empty
faint fair false fancy fast fat feeble feisty few fierce fiery filthy fine firm fishy fit fizzy
flaky flashy flat flimsy floppy fluffy foamy foggy fond foul foxy frail frank free fresh friendly
frisky frosty fruity full funky funny furry fussy fuzzy
gaudy gentle giddy glad gloomy glossy glum goofy grand grassy gray greasy great greedy green grim
grimy gritty gross grubby gruff grumpy guilty gusty
hairy handy happy hard hardy harsh hasty hazy heady healthy hearty heavy hefty high hilly hoarse
holy hot huge humble hungry
icy inky itchy
jazzy jolly juicy jumpy
keen kind
lacy lame lanky large late lax lazy leafy leaky lean light likely lively lofty lonely long loose
loud lousy lovely low lowly lucky lumpy lush
mad mean meaty meek mellow merry messy mighty mild milky minty misty moist moldy moody mossy muddy
muggy murky mushy musty
narrow nasty naughty near neat needy nerdy new nice nifty nimble noble noisy nosy nutty
odd oily old
pale perky pesky petty picky pink pithy plain plucky plump plush polite poor posh pretty prickly
proud puffy puny pure pushy
quaint quick quiet quirky
rainy rare rash raw ready red reedy remote rich ripe risky rocky roomy rosy rough round rowdy ruddy
rude runny rusty
sad safe salty sandy sane sassy saucy scaly scarce scary seedy severe shabby shady shaggy shaky
shallow sharp sheer shiny shoddy short showy shrewd shrill sick silky silly simple sincere skinny
slack sleek sleepy slick slight slim slimy sloppy slow small smart smelly smoky smooth smug snappy
sneaky snowy snug soapy soft soggy soon sooty sore sorry sour sparse speedy spicy spiky spooky
sporty spotty stale stark steady steamy steely steep stern sticky stiff still stingy stocky stony
stormy stout straight strange strict strong stuffy sturdy subtle sulky sunny sure surly sweaty sweet
swift
tacky tall tame tangy tardy tasty tatty taut tawny teary teeny tense terse testy thick thin thirsty
thorny thrifty tidy tight tinny tiny toasty tough trendy tricky trim trite true trusty
ugly
vague vain vast vile
wacky warm wary wavy waxy weak wealthy weary weedy weird wet white wide wild wily windy wiry wise
wispy witty woody woolly wordy worthy
yellow young yummy
zany zesty
