# These count only as they are written.
a abet abets abetted abetting abided ablaze ably aboard about above abroad abrupt absent absolute
abstract absurd abundant abut abuts abutted abutting accurate acne acrid across active actual
actually acute adept adequate admit admits admitted admitting ado adrift adroit advice afar afloat
afoot afraid aft after afterward again against agape agate aged aghast agile aglow ago agog aground
ah aha ahead ahoy ajar akin alas albeit alcohol algae algebra alike alive all allot allots allotted
allotting almost aloft alone along alongside aloof aloud alpha already also although altogether
alumni always am amber amiable amid amidst amiss ammo among ample amply an analyses analysis ancient
and anew anise annual anon another anxious any anybody anyhow anyone anything anyway anywhere apace
apart apathy apiece apparent applause apt aptly arcane arctic ardent ardor are arid arisen armor
arose around arty as ashamed ashen ashore aside askew asleep assistance astern asthma astir astray
astride astute at ate atop attention attire audible august austere authority automatic available
averse avid aw aware away awesome awful awhile awkward awoke awoken awry ax axis aye
backward bacon bacteria bad bade badly baggage balmy bamboo banal bane barely barley barren basic
basil basis bass bath baths be beaten beautiful became because beef been before began begin
beginning begins begun behalf behavior beheld behind beige being beings beloved below beneath benign
bent beset besets besetting beside besides best beta better between beware beyond bidden bile
biology bison bitten bitter blank bled blew bliss blond blonde blood blown boldly born borne both
bought brash brass bravely bravery brawn brazen breadth bred briefly brilliant brine brink brittle
broke broken bronze brought brunt brutal built bulk burnt but by
cacti cactus calcium calf calmly calves came can cancel canceled canceling cancelled cancelling
cancels candid canned canning cannot cans capable capacity careful carefully careless cargo casual
cattle caught cautious celery central certain certainly chaff chaos charcoal cheerful chemistry
chess chic child childhood children china chose chosen cinnamon civic civil clad clarity clay
clearly clergy closely clothes clout clung coal coastal cocoa cod coke coldly combat combated
combating combats combatted combatting comfortable commerce commit commits committed committing
common compact compel compelled compelling compels completely complex concise concrete confer
conferred conferring confers confidence confident conscious consequence constant control controlled
controlling controls conversation cosmic could courage covert coy creative crept crises crisis
critical crucial cruel crux cubic cud cultural cunning curious curt custard
daft daily dainty dangerous dank dapper darkness data dead dealt dearly dearth debris deceit decent
decor deeply deer defense defer deferred deferring defers definite deft delicate delicious denial
denim dental desperate despite deter deterred deterring deters development devout dew dewy dice did
different difficult digital dill dimly din directly dirt discussion dismal distant distinct distress
diverse divine do docile dodo does doing domestic domino done dormant dough dour downstream drab
drank drastic drawn dreamt dregs drew driven droll dross drought drove drunk dual dud dude due dues
dug dumb dung during dusk dwarf dwelled dwelt
each eager earnest earthen easily east eastern eaten eaves ebony echo echoed echoes echoing ecology
edgy edible education effective efficient eh eighteen eighth eighty either elastic elderly eldest
electric electricity elegant elf elfin else elsewhere elves embed embedded embedding embeds eminent
emit emits emitted emitting emphasis endless enormous enough entire entirely environment equal
equaled equaling equalled equalling equally equals equator equip equipment equipped equipping equips
ere ergo ermine errant erratic especially essential eternal ether ethical ethnic ethos even evenly
ever every everybody everyone everything everywhere evidence evident evolution exact exactly excel
excelled excellent excelling excels except excess exotic expel expelled expelling expels expensive
extant external extinct extol extolled extolling extols extreme
fairly faithful fallen false fame familiar famous far farther fatal fatigue fauna fearful fed
federal feeble feet feline fell felt fennel feral fertile festive feta fickle fiery fifteen fifth
fifty filth finally financial finite firmly first fiscal fitness flair flax fled fleece flesh flew
flight flights flint floe floes flora floral flown flu fluent fluff flung flux fodder foliage fondly
foolish foot for forbade forbid forbidden forbidding forbids fore forecasted foreign foresaw
foreseen forever forgave forget forgets forgetting forgiven forgo forgoes forgoing forgone forgot
forgotten forlorn formal former forsaken forsook forth fortunate forty forward forwent fought
fourteen fourth fragile fragrant frank frantic freely freight frequent friction friendship fright
fro from froth froze frozen frugal fudge fully fun fungi fungus furious furniture furry further
futile
gall garb garbage garlic gaunt gauze gave gay gee geese generous genial gently genuine geography
geometry giddy gilt ginger girth gist given glad gladly glee glib global gloom gloss glum go goes
going gold golden golf gone goo goodbye goose gory gossamer got gotten gout graceful gradual grammar
granite grateful gratitude gravel gravity greatly greed grew grey grief grime grist grit grits
gritted gritting gross grown gruff guile guilt guise gusto
ha had hale half halfway hanged happily happiness hardly harmful harmless harmony has haste hatred
have having havoc hay haze he heady health heard heather heck heft held hell helpful helpless hemp
hence her here hereby herein heritage hero heroes heroic hers herself hertz hewn hey hi hid hidden
highly him himself his hither hoarse hockey hollow homage honest honesty hoof hooves hopeful
hopeless horrible horrid hostile hotly how however humane humid humor hung hydrogen hype
i idly if ignorance ilk ill illegal ills immense immune impel impelled impelling impels importance
important impossible in inane inapt incense incur incurred incurring incurs indeed indigo indoor
indoors inept inert inertia infer inferred inferring infers infinite influence info informal
information initial inky inland innate inner innocence innocent insane inset insets insetting
instead insurance intact intense intent internal intimate into invalid invisible inward irate ire
ironic is it its itself ivory
jargon jazz jealous jeans jovial joyful judo junk just justice jute
kale karate karma kelp ken kept kin kindly kindness kneeled knelt knew knife knives knowledge known
laden laid lain lank lanky lard largely larva larvae lately latent lateral latex latitude latter
laughter laundry lava lavish lawful lax leaden leaf leafy leaky leant leapt learnt least leather led
lee left legal leisure lemonade lenient lent less lesser lest lethal liable liberal lice lied life
lightly lightning lilt linear lint lit literal literature lithe liver livid lo loaves lode logic
logical lone lore lost loudly louse lowly loyal lucid luck luggage lunar lurid lush lust lye
ma made madly madness magic magical main mainly major malice mango manic mankind manly many marine
massive math maximum may maybe mayhem me meant meanwhile media medical medium mellow men mental
mercury mere merely met mettle mica mice mid midday middle midnight midst mien might milky mimic
mimicked mimicking mimics mini minimum minus mirth mischief misled mistaken mistook mobile modern
modest moist moisture molten money moody moose moot morale more moreover morose mortar mosquito
mossy most mostly motto mouse mown much muck mud mundane murky mush music musical musk must mustard
musty mutton mutual my myself
naive naked namely nasal national natural naval nay nearby nearly neatly necessary nectar negative
neither neon nervous nether neutral never newly news next nicely nil nineteen ninety ninth nitrogen
no nobly nobody none nonsense nope nor normal north northern nosy not notable notably nothing nova
now nowhere nude numb nylon
oaken oases oasis oatmeal obese oblong obtuse obvious occur occurred occurring occurs oddly odds
odor of off offense official oft often oh okay okra olden omega omit omits omitted omitting on once
only onto onward oops opaque openly opportunity opposite or oral orderly ordinary organic original
ornate otherwise ouch ought our ours ourselves out outdoor outdoors outer outside outward outwit
outwits outwitted outwitting over overall overate overcame overdue overeaten overhead overheard
overly oversaw overseas overseen overt overtaken overtook ow ox oxen oxide oxygen ozone
pa paid painful pallid paltry panic panicked panicking panics pants paradise parallel parsley
partial particular partly passive past patience peace peaceful peat peculiar penal people pep per
performance perhaps permanent permission permit permits permitted permitting personal pert petite
petrol petty pewter philosophy physical physics pi pious pith placid plainly plastic playful
pleasant pled plenty pliers plight ploy plural plus plush poetic poetry polar political politics
pollen polo pomp poorly popular population pork porridge portable posh positive possible possibly
postage postal potato potatoes potent pottery poultry poverty powerful practical precious precise
prefer preferred preferring prefers previous prim primal primary prior privacy private probable
probably production profound program programmed programming programs prone propel propelled
propelling propels proper prose protection proudly proven prudent public pulp puny purely putty
quaint quartz quickly quietly quite quiz quizzed quizzes quizzing
rabid radiant radical radii radius ragged ran rancid rancor random rang rapidly rapt rapture rarely
rash rather rational readily real really reasonable rebuilt recent recently recur recurred recurring
recurs redid redo redoes redoing redone redress redressed redresses redressing refer referred
referring refers regal regret regrets regretted regretting regular relevant reliable relief remade
remiss remit remits remitted remitting remorse remote renown repaid repel repelled repelling repels
reran rerun rerunning reruns reset resets resetting resistance respite responsible restless retold
retro revel reveled reveling revelled revelling revels revenge rewritten rewrote rice ridden rife
rigid rime ringed risen robust rode romantic rotten rotund rouge roughly royal rubber rubbish rubble
rudely rugby rugged rural rustic rye
sacred sadly safely safety sago said saliva salmon salsa same sang sanity sank sat savage sawn scant
scarf scarves scenery scenic scissors scree scum seaweed secular security seedy seen seldom self
selfish selves senile sensible sensitive sent serene series serious sesame seventeen seventh seventy
several severe sewage sewn shaken shall sharply she sheaf sheen sheep sheer shelf shined shod shoed
shoeing shone shook shorn shortly shorts should shown shrank shrewd shrill shrunk shrunken shy shyly
significant silent silken silky silt silver similar simply since sincere single sinister sixteen
sixth sixty skinny slack slain slang slayed sleet slender slept slew slick slid slightly slime slimy
slowly sludge slung slunk slush sly slyly smitten smog smote smug snide snuck snuff snug so sober
soccer social sodden sodium softly software soggy solace solar sold solely solemn solid solitary
solitude some somebody somehow someone something sometimes somewhat somewhere sonar sonic soot
sordid sorely sorrow sorrowed sorrowing sorrows sought south southern sown soy spam spammed spamming
spams spat special species specific sped speeded spelt spent spilt spinach spite splendid spoilt
spoke spoken sprang sprung spry spun stagnant staid stamina stank starch stately static stature
status stead stealth stellar stench sterile stigma stoic stole stolen stomach stood storage strata
strewn stricken stridden strife strived striven strode strongly strove struck strung stubborn stuck
stung stunk stupid suave sublime submit submits submitted submitting successful such sudden suddenly
suds suede suet suitable sullen sultry sundry sung sunk sunken sunlight sunshine super superb
superior supple supreme surely surgery surly surplus sushi suspense swag swam sweetly swept swiftly
swine swollen swore sworn swum swung sympathy
tacit tact taken talc tallow tang tangy tardy taught taut tawny teak technical technology teeny
teeth temporary tenable tender tennis tenure tepid terrible terrific testy than that the thee their
theirs them themselves then thence there thereby therefore therein thermal these theses thesis they
thief thieves thine thirteen thirty this thorny thorough those thou though threw thrice thrift
through throughout thrown thus thy thyme tidal tightly timely timid tinder tinge tinsel tireless
tiresome to tobacco today tofu together told tomato tomatoes tomorrow tonal tongs tonight too took
tooth topaz tore torn tornado torrid totally toward towards toxic traffic trafficked trafficking
traffics tragic tranquil transfer transferred transferring transfers transit transmit transmits
transmitted transmitting trash travel traveled traveling travelled travelling travels treaded
treason treatment tribal tripe trite trivial trod trodden tropical trousers trout truly tundra turf
tweed twenty twice twilight typical
ultimate ultra unable unaware uncertain unclear uncut under undergo undergoes undergoing undergone
underneath understood undertaken undertook underwent undid undo undoes undoing undone undue uneasy
unequal uneven unfair unfit unhappy unique unity unkind unknown unless unlike unlikely unlit unlucky
unmet unpaid unread unreal unrest unripe unruly unsafe unsaid unseen unsent unstable unsung unsure
untidy until unto untold untrue unused unusual unwell unwise unwound up upbeat upheld uphill upon
upper upright uproar upset upsets upsetting upstairs upstream upward urban urgent us usable useful
useless usual usually utmost utterly
vacant valiant valid valor valuable vanilla vapor various vastly veal vellum velvet verbal versus
vertical verve very veto vetoed vetoes vetoing via viable vigor vim vinegar vinyl violence violent
viral virtual visible visual vital vivid vocal volcano
wan wanton warmly warmth was wavy waxy we wealth weaved wedded wee weekly welfare went wept were
west western wetted what whatever when whence whenever where whereas wherever whether whey which
while who whoever whole wholly whom whose why wicked widely width wife wildlife wildly wile wiles
winded wiry wisdom wisely wisp wisps wit with withdrawn withdrew within without wits wives woke
woken wolf wolves woman women won wonderful wooden woody wore worn worse worship worshiped
worshiping worshipped worshipping worships worst worth would wove woven wrath written wrong wronged
wronging wrongs wrote wrung wry
ye yea yeah yearly yellow yen yes yesterday yet yeti yoga yogurt yon yonder yore you your yours
yourself
zany zeal zest zinc
