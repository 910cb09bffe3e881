# Each noun also counts with -s.
abbey abbot ability abode absence academy accent accident ace acid acorn acre action activity actor
actress ad adage adder addict addition adult advantage adventure adverb affair afternoon agency
agenda agent agony aide airline airport aisle album alcove alder ale alias alibi alien alley alloy
almond aloe alphabet altar alto amateur ambition amen amp amulet analogy ancestor anchovy anemone
angel angler animal ankle anode ant antelope antenna anthem antic antidote antique antler anvil
anxiety apartment aphid apology app appetite apple apricot apron arc arcade archer area arena
argument aria ark armada army aroma arrival arrow art artery article artisan artist ash asp aspect
aspen asset aster athlete atlas atoll atom attic attitude auction audience aunt aura author auto
autumn avenue average axe axiom axle
baby badge badger bagel baker bakery balcony bale ball ballad ballet balloon ballot balm banana band
bandage bandit bangle banjo banker banner banquet barb barber bard barge barn baron barrel barrier
basement basin basket batch baton battery bay bazaar beach beacon bead beagle beak beaker bean beard
bearer beast beauty beaver bedroom bee beech beer beet beetle beggar belief bell belly bench beret
berry berth bib bicycle bike bin biography birch bird birth birthday biscuit bishop bit black blade
blanket blazer blister blob blouse blue boa boar boat body bog boiler bone bonfire bonnet bonus boon
booth bosom bottom bough boulder boundary bounty bouquet bout bower boxer boy bra bracelet bracket
brain bramble bran brandy brat bread breakfast breast breath breeze briar brick bride bridge bridle
brig brigade brooch brook broom broth brother brow brute bucket bud buddy budget buffet bugle
builder bulb bull bullet bun bunch bunk bunny buoy burger burglar burial bus bushel business butcher
butler butterfly buyer byte
cab cabbage cabin cabinet cable cad cadet cafe cake calendar camel cameo camera campaign camper
campus canal canary candidate candle candy cane cannon canoe canopy canteen canvas canyon cape caper
capital capsule captain caption car caramel carat caravan carbon card cardinal career carnival carol
carpenter carpet carriage carrier carrot carton cartoon case casino cask casket caste castle cat
category cathedral cave cavern cavity cedar ceiling cell cellar cello cent century cereal ceremony
champ champion channel chap chapel chapter character chariot charity charter chasm cheek cheese chef
chemical chemist cherry chest chestnut chick chicken chief chimney chimp chin chisel chive chocolate
choice choir chord chore chorus chum chunk church chute cider cigar cinder cinema circuit circus
citizen city clam clan class classic clause cleaner clef cleric clerk client cliff climate clinic
clock clod closet cloth clove clover clue cob cobra cobweb coconut coda coffee coffin cog cola
collar colleague college colon colonel colony colt column coma comedy comet comic comma committee
community company computer concept concert condition cone conference context continent convent
convoy cookie coop coot copper coral cord core cork corn corner cornet corridor costume cot cottage
cotton couch council counter country county coup couple coupon course cousin cove cow coward crab
cracker crag crane crate crater crayon creature creed creek crescent crest crew crib cricket crime
criminal critic crock crook crumb crust crystal cub cube cuckoo cuff cult culture cur currant
currency current curry curtain cushion cusp custom customer cutter cylinder
dad dagger dairy daisy dale dame damsel dancer danger daughter day deacon deadline dealer dean death
debt debut decade decision deck deed deficit degree deity deli delta demo demon den density dentist
department depot depth deputy descent desk dessert destiny device devil diagram dial dialect diamond
diary difference digit dike dime diner dinghy dinner dinosaur diploma direction director disaster
disc disco discovery disease dish disk distance district ditch ditty diva divan diver division
doctor doe doer dog doll dollar dolphin domain dome donkey donor door dot dove dozen dragon drake
dram drama drawer drawing dreamer dresser driver drug duchess duct duel duet duke dune dungeon duo
duty dynamo
eagle ear earl earring earth easel eater economy eddy edict edition editor eel effect effort egg ego
egret eight elder election elegy element elephant elevator eleven elite elk elm embassy ember emblem
embryo emerald emergency emir emotion emperor empire employee employer emu enamel ending enemy
energy engine engineer enigma entity entrance entry envelope envoy enzyme eon epic episode equation
era eraser errand error essay essence estate estuary ethic eve evening event evil ewe ewer exam
example exception expense experiment expert extent extra eyebrow eyelid
fable fabric facet fact factor factory faculty fad failure fairy faith falcon family famine fang
fantasy farce farmer fate father fault feat feather fee feeling fellow felon female fen fern ferret
festival fever fib fiction field fiend fig fighter fin final finale finch finger fir fist five fjord
flame flank flask flaw flea fleet flour fluid fluke flute foal foe fog folder folk folly font food
football forest format formula fort fortress fortune forum fossil fountain four fowl fox foyer
fraction fragment fraud freak freedom friar fridge friend fringe frock frog frond front frontier
frost fruit fuel funeral funnel fur furnace fury future
gable gadget gait gala galaxy gale gallery galley gallon gambit game gander gang gap garage garden
garland garment garnet gas gate gear gecko gel gem gender gene general generation genie genius genre
gent germ ghost giant gift gig gill gin giraffe girder girl glacier glade gland glass glen globe
glory glove gnat gnome gnu goal goat goblet goblin god goddess gong good gorge gorilla gospel gourd
government gown grain gram grape graph grass grave gravy green grid grocer groove grove growth grub
guest guild guitar gulf gull gully gum gun guru gust gut gutter guy gym
habit habitat hag hair hall halo ham hamlet hammock hamper hamster hangar hanger hare harp hart hat
hatchet haven hawk hazard hazel header heart hearth heater heath heaven hedge heel height heir hello
helm helmet helper hen herb hermit heron herring highway hiker hill hilt hinge hip hippo history
hive hobby hog holder hole holiday holly home honey hood hoop horizon horn hornet horror horse hose
hospital hostage hostel hotel hound hour hovel hub hue hulk hull human hump hundred hunk hunter
hurdle husband husk hut hyena hymn
iceberg icicle icon id idea ideal identity idiom idol igloo illness illusion image imp impulse inch
incident income index industry infant ingot injury inlet inmate inn input inquiry insect inside
insight instance instant instinct instrument interior interval intro invention ion iota iris irony
island isle islet item ivy
jack jackal jacket jade jaguar jar jaunt jaw jay jeep jelly jersey jester jet jetty jewel jig job
jockey joint joker journal journey joy jug juice jumper junction jungle junior juror jury
kayak keel keeper keg kennel kernel kestrel kettle key keyboard kidney kiln kilo kilt kind king
kingdom kiosk kit kitchen kite kitten kiwi knack knave knee knight knob knoll knuckle koala
lab label lad ladder ladle lady lagoon lair lake lamb lamp lance landlord landscape lane language
lantern lapel laptop larch larder lark laser lass lasso lathe latte laurel law lawn lawyer layer
layout lea leader leaflet league learner ledge ledger leech leek leg legacy legend legion lemon
lemur lender length lens lentil leopard lesson letter lettuce levee level lever liar liberty library
lichen lid lilac lily limb lime linen liner lion lip liquid listener lizard llama lobby lobe lobster
local location locker locket locust loft logo lord lorry loser loss lot lotion lottery lout lover
lump lunch lung lute luxury lyre lyric
mace machine madam magazine magnet magpie maid maiden majority maker male mall mallet malt mammal
manager mandate mane manger mania manner manor mansion mantle manual maple marble mare margin marina
marker marriage marrow marsh marten martyr marvel mascot mason mass mast mat mate material mattress
maxim mayor maze mead meadow meal meaning meat mechanic medal medic medicine meeting melody melon
member memo memoir memory mentor menu merchant mercy mermaid mesa message metal meteor meter method
mile million miner mineral minister mink minnow minor minute miracle mirage miser misery missile
mission mist mite mitt mitten mixer mixture moat mode model modem module molar mole molecule mom
moment monk monkey monster month monument mood moon moral morning morsel mortal mosaic mosque moss
mote motel moth mother motif motion motive motor mound mountain mouth movement movie muffin mug mule
mum mural muscle museum mushroom musician musket mussel mystery myth
nanny nape napkin nation native nature nave navel navy neck necklace needle nephew nerd nerve nettle
network newspaper newt nib niche nickel niece night nine nitrate node noise nomad noodle nook noon
norm nose nostril notch notebook notion noun novel novice nugget nun nursery nut nutmeg nymph
oaf oak oar oat oath oboe occasion ocean octave octet ode office officer ogre olive omen one onion
onset opal opener opening opera operation operator opinion opponent optic option oracle orange
orator orb orca orchard orchestra orchid ordeal ore organ origin ornament orphan osprey ostrich
other otter ounce outcome outfit outing outlaw outlet outpost output oval oven owl owner oyster
package packet pact pad page pageant pagoda pail pain painter painting pal palace palate palette
palm pan pancake panda pane panel pang pansy panther pantry paper parable paradox paragraph parasol
parcel parent parish parka parrot parsnip parson particle partner party passage passenger passion
passport pasta pastel pastor pastry pasture path patient patio patriot patrol patron pattern
pavement pawn payment pea peach peacock peanut pear pearl peasant pebble pecan pedal pedant pelican
penalty pencil pendant penguin penny pension peony pepper percent peril period person pest pestle
petal pew phantom phase pheasant photo piano pickle picnic pie pier pig pigeon piglet pigment pike
pill pillar pillow pint pioneer pip piper pirate pistol piston pit pitcher pixel pixie pizza plane
planet plank plaque plate platform platter player plaza plea pleasure pleat plum plumber plume pod
poem poet poker pole policy pond pony poodle pope poppy porch pore port portal porter portion
portrait poster posture pot potion potter pouch powder prairie pram prank prawn prayer prelude
premise presence president pressure priest primate prince princess principle printer priority prism
prison prisoner prize pro problem product professor profile pronoun proof property prophet proposal
prospect protein proton proverb province prow pub pudding puddle pulley pulpit pulse puma pumpkin
pun pup pupil puppet puppy purpose purse pyramid pyre python
quail quality quantity quarrel quarry quart quarter quartet quay queen quest quill quilt quince
quirk quota
rabbit raccoon racer racket radar radio radish raft rafter rag rail railway rainbow raisin ramp
rampart ranch ranger rapid rascal rat ratio ration raven ravine ray razor reaction reader reading
reality realm ream rebel receipt recess recipe recital rector red reed reef referee reflex refuge
regent regime region relation relative relic religion remedy remnant rental replica reporter reptile
republic resident resin resource response restaurant retina revenue revue rhino rhythm rib ribbon
riddle rider ridge rifle rift right rim rind rink rite ritual rival river rivet roach road robber
robe robin robot rocket rod rodent rodeo roe rogue role roller romance roof rook room rooster rope
rose roster rotor route routine rover rower ruby rudder rug ruler rum rump rune rung runner runt
runway ruse rut
sable sac saddle safari saga sage sailor saint sake salad salary sale salon saloon sandal sandwich
sap sapling sardine sari sash satchel satellite satin satire sauce saucer sauna sausage saver saving
saying scab scallop scalp scandal scene scent scheme scholar school science scientist scone scooter
scope scorpion scribe script sea seam seaside secret secretary sect section sector sedan sedge
segment seller senate senator sender senior sensor sentence sentry sequel sequence serf sergeant
serial sermon serpent serum servant server service session setting settler seven sewer shack shaft
shale sham shank shanty shard shark shawl sheet shell shepherd sheriff sherry shin shingle shire
shirt shoal shoe shore shot shovel shrew shrimp shrine shrub shutter shuttle sibling sickle side
siege sieve signal signature silk sill silo simile sinew singer sinner sir sire siren sister sitar
site situation six size skater skein skeleton skier skiff skill skillet skit skull skunk sky slab
slat slate slave sled sledge sleeper sleeve sleigh slipper sliver sloe slogan sloop sloth slug slum
smith smock snack snail snake snob snout society sock socket sod soda sofa soldier sole solo
solution son sonata song sonnet soul soup source spa spade spaniel sparrow spasm spate speaker spear
speck speech sphere spider spindle spine spiral spire spirit spleen splinter sponge spool spoon
spore sport spouse sprat spree sprig sprite spruce spud squad square squid squire squirrel stable
stadium staff stag stair stake stallion stamen stance standard stanza staple starling starter
statement station statue statute stave steak steamer steed steeple stencil stereo sticker stile
stilt stint stoat stocking stone stool stork story stove strait stranger strategy straw street
strength stripe structure stud student studio stump stunt style substance suburb subway success
sugar suite suitor sultan summary summer summit sundae sunrise sunset supper surgeon surname swamp
swan sweater sweet swimmer sword syllable symbol symptom syrup system
tab table tablet taco tactic tail tailor taker tale talent talon tandem tangent tango tank tanker
tapestry tapir tariff tarn tarot tart tartan task tassel tavern taxi tea teacher teal team teapot
teaser technique tee teen telephone television teller temper temperature tempest template temple
tempo ten tenant tendency tendon tendril tenet tenor tension tent tenth term terminal termite tern
terrace terrain terrier territory terror tester text textile texture theft theme theorem theory
therapy thicket thigh thimble thing thinker third thistle thorn thought thousand threat three throat
throne throng thrush thug tiara tic ticket tide tier tiger tiller timber timer tin tinker tirade
tissue titan tithe title toad toaster toddler toe toffee toga toilet token toll tomb tome ton tone
tongue tonic tonne tool topic torch torrent torso tortoise tot total totem tourist towel tower town
toxin toy tract tractor trader tradition tragedy trailer trainer trait traitor tram trance tray
treasure treaty tree trek tremor trench trend trestle triad trial triangle tribe tribute trifle
trinket trio tripod troll trolley troop trophy tropic trough trowel truant truce truck trumpet trunk
truth tsar tub tuba tube tuber tuft tulip tuna tuner tunic tunnel turban turbine turkey turnip
turret turtle tusk tutor tutu twelve twig twin two typist typo tyrant
udder ulcer umbrella umpire uncle unicorn uniform union unit universe university upland urchin urn
usage user utensil utility
vacation vaccine vale valet valley valve vampire van vandal vane vanity variety vase vat vegetable
vehicle vein vendor venom venue verb verdict verse version vessel vest vet veteran vial vicar vice
victim victor victory video viewer vigil villa village villain vine vintage viola violet violin
viper virtue virus visa vision visitor visor vista vitamin vixen vole volley volt volume voter vowel
voyage vulture
wad wader wafer waffle wagon waif waist waiter walker wall wallet walnut walrus wand war ward warden
wardrobe ware warning warren warrior wart washer wasp watt way weapon weasel weather weaver web
wedding week weekend weight weir well whale wharf wheat whim whisker white wick wicket widow width
wig willow window wine wing winner winter witch wizard woe wok wombat wood wool word worker workshop
world worm wreath wren wrist writ writer
yacht yak yam yard yarn year yeast yew yoke yolk youth
zebra zenith zero zipper zone zoo
