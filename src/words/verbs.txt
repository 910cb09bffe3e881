# Each verb also counts with -s, -ed and -ing.
abandon abate abolish abound absorb abuse accept access accompany accord account accuse ache achieve
acquire act adapt add address adhere adjust admire adopt adore adorn advance advise affect affirm
afford age agree aid ail aim air alarm alert alight align allay allege allow allude allure ally
alter amass amaze amble ambush amend amount amuse anchor anger angle animate annex announce annoy
anoint answer ape appeal appear appease append applaud apply appoint appreciate approach approve
arch argue arm arouse arrange array arrest arrive ascend ask aspire assail assault assemble assent
assert assess assign assist associate assume assure astonish atone attach attack attain attempt
attend attest attract audit avail avenge avert avoid avow await awaken award awe
babble back baffle bag bail bait bake balance ban bang banish bank banter bar bare bargain bark
barter base bash bask baste bat bathe batter battle bawl beam beckon bed beep beg behave belch
believe bellow belong belt benefit berate bestow betray bias bicker bide bill blame blare blast
blaze bleach bleat blend bless blind blink bloat block bloom blossom blot blunder blur blurt blush
board boast bob bode boil bolster bolt bomb bond boo book boom boost boot border bore borrow boss
bother bottle bounce bound bow bowl box brace brag braid brake branch brand brawl bray breach
breathe brew bribe brim bristle broil brood browse bruise brush bubble buck buckle budge buff bug
bulge bully bump bundle burden burn burp burrow bury bust bustle butt butter button buzz
cackle cage calculate call calm camp cap capture care caress carp carry cart carve cash cater cause
caution cease cede celebrate cement censor center chafe chain chair chalk challenge chance change
chant char charge charm chart chase chat chatter cheat check cheer cherish chew chide chill chime
chip chirp choke chop chuckle churn circle cite claim clamber clamp clang clap clash clasp clatter
claw clean clear clench click climb clip cloak clog clone close clot clothe cloud clown club cluck
clump cluster clutch coach coast coat coax code coil coin collapse collect collide color colour comb
combine comfort command comment compare compete compile complain complete comply compose compute con
conceal concede concern conclude conduct confess confide confine confirm conflict confront confuse
connect conquer consent consider consist console construct consult consume contact contain contend
content contest continue contract contrast convert convey convict convince coo cook cool cope copy
correct cough count court cover covet cower crack cradle craft cram cramp crank crash crave crawl
creak cream crease create credit cringe croak croon crop cross crouch crow crowd crown cruise
crumble crunch crush cry cuddle cue cull cup curb cure curl curse curve cycle
dab dabble dam damage dance dangle dare darken darn dart dash date daub dawn daze dazzle debate
debit decay deceive decide declare decline decode decorate decrease decree deduce deem deepen deface
defeat defect defend define defy delay delete delight deliver delude delve demand denote dent deny
depart depend depict deploy deposit depress deprive derail deride derive descend describe desert
deserve design desire despair destroy detach detail detain detect determine detest develop devise
devote devour dictate die diet differ digest dilate dilute dim dine dip direct disable disagree
disappear disarm discard discount discover discuss disguise dislike dismay dismiss display dispose
dispute dissolve distort distract disturb dive divert divide dock document dodge dole don donate
doom dose dote double doubt douse down doze draft drag drain drape dread dream dredge drench dress
drift drill drip drone drool droop drop drown drum dry dub duck dump dunk dupe dust dwindle dye
earn ease ebb eclipse edge edit educate eject eke elapse elate elbow elect elevate elicit elope
elude email embark embrace emerge emote employ empty enable enact encase enchant enclose encode
encounter encourage end endear endorse endow endure enforce engage engrave engulf enhance enjoy
enlarge enlist enrage enrich ensue ensure entail enter entertain entice entitle entreat envy equate
erase erect erode err erupt escape escort establish esteem estimate etch evade evict evoke evolve
exalt examine exceed exchange excite exclaim exclude excuse execute exercise exert exhale exhaust
exhibit exile exist exit expand expect experience expire explain explode exploit explore export
expose express extend extract exude exult eye
face fade fail faint fake falter fan fancy fare farm fashion fast fasten fathom favor fawn fax fear
feast feature feign fence fend ferment ferry fester fetch feud fiddle figure file fill film filter
finance fine finish fire fish fit fix fizz flag flail flake flap flare flash flatten flatter flavor
flex flick flicker flinch flip flirt flit float flock flood floor flop flourish flout flow flower
flush flutter foam focus foil fold follow fool forage force ford forge form foster foul found frame
fray free fret frighten frown fry fumble fume function fund furl furnish fuse fuss
gag gain gallop gamble gape garner garnish gash gasp gather gauge gaze generate gesture giggle gild
glance glare glaze gleam glean glide glimmer glimpse glint glisten glitter gloat glow glue gnash
gnaw goad gobble gore gossip gouge govern grab grace grade graduate graft grant grasp grate graze
grease greet grieve grill grin grip gripe groan groom grope ground group growl grumble grunt guard
guess guide gulp gush
hack hail halt halve hammer hand handle happen harass harbor harden hark harm harness harvest hash
hasten hatch hate haul haunt head heal heap heat heave heed help hem herald herd hesitate hew hike
hinder hint hire hiss hitch hoard hobble hoe hoist hone honk honor hook hoot hop hope host house
hover howl huddle huff hug hum hunch hunger hunt hurl hurry hush hustle
ice identify idle ignite ignore imagine imitate impact impair impart impede implore imply import
impose impress improve incite incline include increase indent indicate induce indulge infect infest
inflate inform ingest inhabit inhale inherit inject injure ink inquire insert insist inspect inspire
install instruct insult insure intend interest intern interpret interrupt interview intone introduce
intrude invade invent invert invest invite invoke involve irk iron irritate isolate issue itch
iterate
jab jail jam jeer jerk jest jingle jog join joke jolt jostle jot judge juggle jumble jump justify
jut
kick kid kill kindle kiss knead knit knock knot
labor lace lack lag lament land lap lapse lash last latch lather laud laugh launch leak lean leap
learn lease leash lecture leer lessen levy license lick lift light lighten like liken limit limp
line linger link lisp list listen live load loaf loan loathe lob locate lock lodge log loiter loll
long look loom loop loosen loot lop lope lounge love lower lug lull lumber lunge lurch lure lurk
mail maim maintain man manage mangle map mar march mark market maroon marry mash mask massage master
match matter mature maul meander measure meddle meld melt menace mend mention meow merge merit mesh
mess mew migrate milk mill mime mince mind mine mingle mint mire mirror miss mix moan mob mock
modify mold monitor moo moor mop mope mount mourn move mow muddle mull multiply mumble munch murder
murmur muse muster mutate mute mutter
nab nag nail name nap narrate narrow near need negate neglect neigh nest nestle net nibble nick nip
nod note notice notify nourish nudge number nurse nurture
obey object oblige obscure observe obtain occupy offend offer ogle oil ooze open operate oppose opt
orate orbit ordain order organize orient oust outline outrage overlook owe own
pace pack paddle paint pair pamper pant parade pardon pare park parry parse part pass paste pat
patch patent patter pause pave paw peak peal peck peddle peek peel peep peer peg pelt pen perceive
perch perfect perform perfume perish perk persist persuade peruse pester pet phone phrase pick
picture piece pierce pile pilot pin pinch pine ping pipe pitch pity pivot place plague plait plan
plant plaster play plead please pledge plod plop plot plow pluck plug plunder plunge ply poach
pocket point poise poison poke police polish poll pollute ponder pool pop portray pose position
possess post pounce pound pour pout power practice praise prance pray preach precede predict preen
prepare present preserve preside press presume pretend prevail prevent prey price prick pride prime
print probe proceed process prod produce profit progress project promise promote prompt pronounce
prop propose prosper protect protest prove provide provoke prowl prune pry publish puff pull pump
punch punish punt purchase purge purr pursue push puzzle
quack quake qualify quell quench query question queue quip quiver quote
race rack radiate rage raid rain raise rake rally ram ramble range rank ransom rant rap rasp rate
rattle ravage rave raze reach react realize reap rear reason rebuke recall recede receive recite
reckon recognize recoil recommend record recount recover recruit recycle redeem reduce reek reel
refill refine reflect reform refrain refresh refund refuse refute regain regale regard register
rehearse reheat reign rein reject rejoice relate relax relay release relent relieve relish relive
reload rely remain remark remember remind remove rename render renew rent reopen repair repeal
repeat repent replace replay reply report repose represent request require rescue research resemble
resent reserve reside resign resist resolve resort respect respond rest restart restate restore
restrain restrict result resume retail retain retire retort retrace retract retreat retrieve retry
return reuse reveal revere reverse revert review revile revise revive revoke revolt revolve reward
rhyme rig rinse riot rip ripen ripple risk roam roar roast rob rock roll romp roost root rot rotate
round rouse rout rove row rub rue ruffle ruin rule rumble rush rust rustle
sack sadden sag sail salt salute salvage sample sand sate satisfy saunter save savor saw scald scale
scam scamper scan scar scare scatter schedule scoff scold scoop scoot scorch score scorn scour scout
scowl scramble scrap scrape scratch scrawl scream screech screen screw scribble scroll scrub scuff
sculpt scurry seal sear search season seat second secure sedate seed seem seep seethe seize select
sense separate serve settle sever sew shade shadow shame shape share sharpen shatter shave shear
shelter shelve shield shift shimmer ship shirk shiver shock shoo shop shorten shoulder shout shove
show shower shred shriek shroud shrug shudder shuffle shun shunt sidle sift sigh sight sign silence
simmer sin sip sizzle skate sketch skew ski skid skim skin skip skirt slam slant slap slash slice
slip slither slog slop slope slot slouch slow slumber slump slur smack smash smear smell smelt smile
smirk smoke smooth smother smudge smuggle snag snap snare snarl snatch sneak sneer sneeze sniff snip
snipe snoop snooze snore snort snow snub soak soap soar sob soften soil solder solve soothe sort
sound sour sow space span spar spare spark sparkle spatter spawn specify spell spew spice spike
spill splash splay splice spoil sponsor spot spout sprain sprawl spray sprinkle sprint sprout spur
spurn spurt spy squander squash squat squawk squeak squeal squeeze squint squirm squirt stab stack
stage stagger stain stalk stall stammer stamp star stare start startle starve stash state stay
steady steam steel steep steer stem step stew stiffen stifle stir stitch stock stoke stomp stoop
stop store storm stow strain strand strangle strap stray streak stream stress stretch strew strip
stroke stroll struggle strum strut stub study stuff stumble stun stutter subdue subject subside
subtract succeed suck sue suffer suggest suit sulk sum summon sun sup supply support suppose surf
surface surge surpass surprise surrender surround survey survive suspect suspend sustain swab
swallow swap swarm swat sway sweat swell swerve swill swindle swipe swirl swish switch swoon swoop
tack tackle tag taint talk tally tame tamp tamper tan tangle tap tape taper tar target tarnish tarry
taste tattoo taunt tax tease teem teeter tempt tend tense terrify test testify tether thank thatch
thaw thicken thin thirst thrash thread threaten thresh thrill thrive throb thud thumb thump thunder
thwart tick tickle tidy tie tighten tile till tilt time tingle tint tip tire toast toil tolerate
toot top topple torment toss tote totter touch tour tout tow trace track trade trail train tramp
trample transform translate transport trap trawl treat tremble trick trickle trigger trill trim trip
triple triumph trot trouble trudge trump trust try tuck tug tumble tune turn tweak tweet twine
twinkle twirl twist twitch type
uncover unfold unfurl unify unite unload unlock unpack unroll unseat untie unveil update upend
upgrade uproot urge use usher usurp utter
vacate value vanish vary vault veer veil vend vent venture verge verify vex vibrate view violate
visit voice void volunteer vote vouch vow
waddle wade waft wag wage wager wail wait waive waken walk wallow waltz wander wane want warble warm
warn warp warrant wash waste watch water wave waver wax weaken wean wedge weed weigh welcome weld
whack wheel wheeze whet whimper whine whip whirl whisk whisper whistle widen wield wiggle will wilt
wince winch wink wipe wire wish wither witness wobble wonder woo work worry worsen wound wow wrap
wreck wrench wrest wrestle wriggle wrinkle writhe
yank yap yawn yearn yell yelp yield
zap zip zoom
