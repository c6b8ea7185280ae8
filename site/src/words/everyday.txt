ace act add age ago aid aim air ale all and ant any ape apt arc are ark arm art ash ask ate awe axe
bad bag ban bar bat bay bed bee beg bet bib bid big bin bit bob bog bow box boy bud bug bun bus but
buy bye cab can cap car cat cod cog cop cot cow coy cry cub cue cup cut dab dad dam day den dew did
die dig dim din dip dog dot dry due dug duo dye ear eat ebb eel egg ego elf elk elm emu end era eve
eye fad fan far fat fax fed fee few fig fin fir fit fix flu fly foe fog for fox fry fun fur gag gap
gas gay gel gem get gig god got gum gun gut guy gym had ham has hat hay hem hen her hey hid him hip
his hit hoe hog hop hot how hub hue hug hum hut ice icy ill imp ink inn ion its ivy jab jam jar jaw
jet jig job jog jot joy jug keg key kid kin kit lab lad lag lap law lay led leg let lid lie lip lit
log lot low mad man map mat may men met mix mob mom mop mow mud mug mum nag nap net new nip nod nor
not now nun nut oak oar oat odd off oil old one opt ore our out owe owl own pad pal pan pat paw pay
pea peg pen per pet pew pie pig pin pit pod pop pot pry pub pun pup put rag ram ran rap rat raw ray
red rib rid rig rim rip rob rod rot row rub rug rum run rut rye sad sag sap sat saw say sea see set
sew she shy sin sip sir sit six ski sky sly sob son sow soy spa spy sue sum sun tab tag tan tap tar
tax tea ten the tie tin tip toe ton too top tow toy try tub tug two urn use van vat vet via vow wag
war was wax way web wed wet who why wig win wit woe won wow wry yak yam yes yet you zap zip zoo

able aces ache acid acre acts adds afar aged ages aids aims airs airy ajar akin ally also alto amid
anew ants apes apex arch arcs area arid arms army arts asks atom aunt auto avid away awry axed axes axis
axle baby back bags bail bait bake bald bale ball balm band bang bank bans bare bark barn bars base
bask bass bath bats bays bead beak beam bean bear beat beds beef been beep beer bees beet begs bell
belt bend bent best bets bias bibs bids bike bill bind bins bird bite bits bled blew blob blog blot
blow blue blur boar boat bobs body bogs boil bold bolt bomb bond bone bony book boom boot bore born
boss both bowl bows boys brag bred brew brim brow buck buds bugs bulb bulk bull bump bunk buns buoy
burn burp bury bush bust busy buys buzz cabs cafe cage cake calf call calm came camp cane cans cape caps
card care cars cart case cash cast cats cave cell cent chap chat chef chew chic chin chip chop cite
city clad clam clan clap claw clay clip clog club clue coal coat coax code cogs coil coin cola cold
colt comb come cone cook cool cope cops copy cord core cork corn cost cosy cots cove cows cozy crab
cram crew crib crop crow cube cubs cued cues cuff cult cups curb cure curl cute cuts dabs dads damp
dams dare dark dart dash data date dawn days daze dead deaf deal dear debt deck deed deem deep deer
deft defy demo dens dent deny desk dial dice died dies diet digs dims dine dips dire dirt disc dish
disk dive dock does dogs doll dome done doom door dose dots dove down doze drab drag draw drew drip
drop drug drum dual duck duel duet duke dull dumb dump dune duos dusk dust duty dyed dyes each earn
ears ease east easy eats ebbs echo edge edgy edit eels eggs egos elms else emit emus ends envy epic
eras etch even ever eves evil exam exit eyed eyes face fact fade fads fail fair fake fall fame fang
fans fare farm fast fate fawn fear feat feed feel fees feet fell felt fern feud figs file fill film
find fine fins fire firm firs fish fist fits five fizz flag flap flat flaw flea fled flee flew flex
flip flop flow foal foam foes foil fold folk fond font food fool foot fork form fort foul four fowl
free fret frog from fuel full fume fund furs fury fuse fuss fuzz gags gain gale game gang gape gaps
gasp gate gave gaze gear gels gems gene germ gets gift gigs girl give glad glee glow glue glum gnaw
goal goat gods goes gold golf gone gong good gory gown grab gram gray grew grey grid grim grin grip
grit grow grub gulf gull gulp gums guns gush gust guts guys gyms hack hail hair half hall halo halt
hams hand hang hard hare harm harp hate hats haul have hawk haze hazy head heal heap hear heat heed
heel heir held hell helm help hems hens herb herd here hero hers hide high hike hill hind hint hips
hire hiss hits hive hoes hogs hold hole holy home honk hood hoof hook hoop hoot hope hops horn hose
host hour howl hubs hues huge hugs hull hump hums hung hunt hurl hurt hush huts hymn iced ices icon
idea idle idol ills imps inch inks inky inns into ions iris iron isle itch item jabs jade jail jams jars
jaws jazz jeep jeer jerk jest jets jigs jobs jogs join joke jolt jots joys jugs jump junk jury just
kale keen keep kegs kelp kept keys kick kids kill kiln kilt kind king kiss kite kits kiwi knee knew
knit knob knot know labs lace lack lads lady lags laid lain lair lake lamb lame lamp land lane laps
lard lark lash last late lava lawn laws lays lazy lead leaf leak lean leap leek left legs lend lens
lent less lest lets liar lice lick lids lied lies life lift like lily limb lime limp line link lion
lips list live load loaf loan lobe lock loft logo logs lone long look loom loop loot lord lose loss
lost lots loud love luck lump lung lure lurk lush made maid mail main make male mall malt mane many
maps mare mark mash mask mass mast mate math mats maze meal mean meat meek meet melt memo mend menu
mere mesh mess mice mild mile milk mill mind mine mink mint miss mist moan moat mobs mock mode mole
moms monk mood moon moor mops more moss most moth move mows much muck mugs mule mums must mute myth
nags nail name naps navy near neat neck need neon nest nets news newt next nice nine nips node nods
none nook noon norm nose nosy note noun numb nuns nuts oaks oars oath oats obey oboe odds ogre oils
oily okay omen omit once ones only onto ooze opal open opts oral ores ouch ours oval oven over owed
owes owls owns oxen pace pack pact pads page paid pail pain pair pale palm pals pane pans pant park
part pass past path pats pave pawn paws pays peak pear peas peat peck peek peel peep peer pegs pens
perk pest pets pews pick pier pies pigs pile pill pine pink pins pint pipe pits pity plan play plea
plod plot plug plum plus pods poem poet poke pole poll polo pond pony pool poor pope pops pore pork
port pose posh post pots pour pout pray prey prim prod prop pubs puff pull pulp puma pump puns puny
pups pure purr push puts quit quiz race rack raft rage rags raid rail rain rake ramp rams rang rank
rant raps rare rash rate rats rays read real reap rear redo reed reef reel rein rely rent rest ribs
rice rich ride rids rigs rims rind ring rink riot ripe rips rise risk rite road roam roar robe robs
rock rode rods role roll roof room root rope rose rosy rots rows rubs ruby rude rugs ruin rule rung runs
rush rust ruts sack safe saga sage sags said sail sake sale salt same sand sane sang sank sash save
saws says scam scan scar seal seam seas seat sect seed seek seem seen seep sees self sell send sent
sets sewn sews shed shin ship shoe shop shot show shun shut sick side sift sigh sign silk sill sing
sink sins sips sirs site sits size skid skim skin skip skis slab slam slap sled slid slim slip slit
slot slow slug slum smog smug snag snap snip snow snug soak soap soar sobs sock soda sofa soft soil
sold sole solo some song sons soon soot sore sort soul soup sour sown sows spam span spas spat sped
spin spit spot spun spur stab star stay stem step stew stir stop stub stun such suck sued sues suit
sums sung sunk suns sure surf swam swan swap swat sway swim swum tabs tack tact tags tail take tale
talk tall tame tank tans tape taps tart task taut taxi teal team tear teas teen tell tend tens tent
term test text than that thaw them then they thin this thud thus tick tide tidy tied tier ties tile
till tilt time tins tint tiny tips tire toad toes tofu toil told toll tomb tone tons took tool tops
tore torn toss tour town tows toys tram trap tray tree trek trim trio trip trot true tuba tube tubs
tuck tuft tugs tune turf turn tusk twig twin type ugly undo unit upon urge urns used user uses vain
vans vary vase vast vats veal veil vein vent verb very vest veto vets vice view vile vine void volt
vote vows wade wage wags wail wait wake walk wall wand wane want ward warm warn warp wars wart wary
wash wasp wave wavy waxy ways weak wear webs weds weed week weep weld well went wept were west wets what
when whim whip whom wick wide wife wigs wild will wilt wily wind wine wing wink wins wipe wire wiry
wise wish with wits woke wolf wood wool word wore work worm worn wove wrap yaks yams yank yard yarn
yawn yeah year yell yelp yoga yoke yolk your zaps zeal zero zest zinc zips zone zoom zoos

abbey about above abuse ached aches acids acorn acres acted actor acute adapt added adept admit
adopt adore adorn adult afoot after again agent agile aging agony agree ahead aided aimed aired
aisle alarm album alert algae alias alien align alike alive alley allow alloy aloft alone along
aloof aloud alpha altar alter amaze amber amend amiss among ample amuse angel anger angle angry
ankle annoy anvil apart apple apply apron aptly areas arena argue arise armed armor aroma arose
array arrow ashen ashes aside asked askew asset atlas atoms attic audio audit aunts avail avert
avoid await awake award aware awful awoke axles backs bacon badge badly bagel baggy bails baits
baked baker bakes bales balls balmy bands bangs banjo banks bared bares barge barks barns baron
based bases basic basil basin basis basks batch bathe baths baton beach beads beaks beams beans
beard bears beast beats beech beeps beers beets began begin begun beige being bells belly below
belts bench bends berry berth bible biked biker bikes bills binds bingo birch birds birth bison bites
black blade blame bland blank blast blaze bleak bleat bleed blend bless blind blink bliss blobs
block blogs blond blood bloom blots blown blows blues bluff blunt blurs blush board boars boast
boats bogus boils bolts bombs bonds bones bonus books booms boost booth boots bored bores bossy
bound bowed bowls boxed boxer boxes brace brags braid brain brake brand brass brave brawl bread
break breed brews bribe brick bride brief brims brine bring brink brisk broad broke brood brook
broom broth brown brows brush brute bucks buddy budge buggy bugle build built bulbs bulge bulky
bulls bully bumps bumpy bunch bunks bunny buoys burly burns burnt burps burst buses bushy busts buyer
cabin cable cadet cafes caged cages caked cakes calls calms camel camps canal candy canes canoe capes
cards cared cares cargo carol carry carts carve cases casts catch cater cause caved caves cease
cedar cello cells cents chain chair chalk champ chant chaos chaps charm chart chase chasm chats
cheap cheat check cheek cheer chefs chess chest chews chewy chick chief child chili chill chime
china chins chips chirp choir choke chops chord chore chose chunk churn cider cigar cited cites civic
civil claim clamp clams clang clans claps clash clasp class claws clean clear clerk click cliff
climb cling clips cloak clock clogs clone close cloth cloud clove clown clubs clues clump clung
coach coals coast coats cobra cocoa coded codes coils coins colas colds colon color colts combs comes
comet comic comma cones cooks cools coped copes coral cords cores corks costs couch cough could
count court cover coves crabs crack craft cramp crams crane crash crate crave crawl craze crazy
creak cream creed creek creep crept crest crews cribs cried cries crime crisp croak crook crops
cross crowd crown crows crude cruel crumb crush crust cubes cubic cuffs cuing cults curbs cured
cures curls curly curry curse curve cuter cycle daddy daily dairy daisy dance dared dares darts dated
dates dawns dazed dazes deals dealt death debts debut decay decks decoy deeds deems delay delta
delve demon demos denim dense dents depot depth desks deter devil dials diary diced dices diets
digit dined diner dines dirty disco discs disks ditch dived diver dives dizzy docks dodge doing
dolls domes donor donut dooms doors doses doubt dough doves dozed dozen dozes draft drags drain drama
drank drape drawn draws dread dream dress dried drier dries drift drill drink drips drive drone
drool droop drops drove drown drugs drums drunk dryer ducks duels duets dukes dummy dumps dunes
dusts dusty dwarf dwell dwelt dying eager eagle early earns earth eased easel eases eaten eater
eaves ebbed ebony edged edges edits eerie eight eject elbow elder elect elite elope elude elves
email ember emits emoji empty enact ended enemy enjoy enter entry epics equal equip erase erect
erode error erupt essay evade event every evoke exact exams excel exert exile exist exits expel
extra fable faced faces facet facts faded fades fails faint fairy faith faked fakes falls false
fancy fangs fares farms fatal fates fatty fault favor fawns faxed faxes fears feast feats feeds
feels fence ferns ferry fetch feuds fever fewer fiber field fiend fiery fifth fifty fight filed
files fills films filth final finds fined finer fines fired fires firms first fishy fists fives fixed
fixes fizzy flags flair flake flaky flame flank flaps flare flash flask flats flaws fleas flees
fleet flesh flick flies fling flint flips flirt float flock flood floor flops flora floss flour
flown flows fluid flung flush flute flyer foals foams foamy focal focus foggy foils folds folks
folly fonts foods fools force forge forks forms forth forts forty forum fouls found fours fowls
foxes frail frame frank fraud freak freed frees fresh frets fried fries frill frogs front frost
froth frown froze fruit fudge fuels fully fumed fumes funds fungi funky funny furry fused fuses
fussy fuzzy gains gales games gangs gaped gapes gases gasps gates gauge gaunt gazed gazes gears
geese genes genie genre germs ghost giant giddy gifts girls given giver gives gland glare glass
glaze gleam glide glint globe gloom glory gloss glove glows glued glues gnaws gnome goals goats
going gongs goods gooey goose gorge gowns grabs grace grade grain grams grand grant grape graph
grasp grass grate grave gravy graze great greed green greet grids grief grill grime grimy grind
grins grips groan groom gross group grove growl grown grows grubs gruff grunt guard guess guest
guide guild guilt gulfs gulls gulps gusto gusts habit hacks hails hairs hairy halls halos halts
halve hands handy hangs happy hardy hares harms harps harsh haste hasty hatch hated hates hauls
haunt haven hawks hazel heads heals heaps heard hears heart heath heats heave heavy hedge heeds
heels hefty heirs hello helms helps hence herbs herds heron hides highs hiked hiker hikes hills hilly
hinge hints hippo hired hires hitch hives hoard hobby hoist holds holes holly homes honey honks
honor hoods hooks hoops hoots hoped hopes horns horse hosed hoses hosts hotel hotly hound hours
house hover howls hulls human humid humor humps hunch hunts hurls hurry hurts husky hutch hyena
hymns icier icing icons ideal ideas idiom idiot idled idles idols igloo image imply inbox incur index
inept inert infer inlet inner input intro irate irons irony isles issue itchy items ivory jails
jazzy jeans jeeps jeers jelly jerks jerky jewel joins joint joked joker jokes jolly jolts judge
juice juicy jumbo jumps jumpy juror kayak keeps kicks kills kilns kilts kinds kings kites kiwis
knack knead kneel knees knelt knife knits knobs knock knots known knows koala label labor laced
laces lacks ladle lairs lakes lambs lamps lance lands lanes lanky lapse large larks laser lasts
latch later laugh lawns layer leads leafy leaks leaky leans leaps leapt learn lease leash least
leave ledge leech leeks legal lemon lends level lever liars licks lifts light liked likes lilac
limbs limes limit limps lined linen liner lines links lions lists liter litre lived liver lives
llama loads loans lobby lobes local locks lodge lofts lofty logic login logos longs looks looms
loops loose loots lords loser loses lotus lousy loved lover loves lower lowly loyal lucid lucky
lumps lumpy lunar lunch lunge lungs lurch lured lures lurks lying lyric madam madly magic maids
mails maize major maker makes males malls manes mango mania manly manor maple march mares marks
marry marsh masks mason masts match mated mates maybe mayor mazes meals means meant meats meaty
medal media medic meets melon melts memos mends menus mercy merge merit merry messy metal meter
metre midst might miles milky mills mimic mince minds mined miner mines minor mints minus mirth
mists misty mixed mixer mixes moans moats mocks model modem modes moist moles mommy money monks month
moods moody moons moors moose moral mossy motel moths motor motto mould mound mount mourn mouse
mouth moved moves movie mowed mower muddy mules mummy munch mural murky mushy music musty muted
mutes myths nails naive naked named names nasal nasty naval nears necks needs needy nerve nests
never newer newly newts nicer niche niece night nines ninth noble nodes noise noisy nomad nooks
norms north noses notch noted notes nouns novel nudge nurse nutty nylon oasis oaths obeys oboes
occur ocean odder oddly offer often ogres oiled older olive omens omits onion onset oozed oozes
opens opera opted optic orbit order organ other otter ought ounce outdo outer ovals ovens owing
owned owner ozone paced paces packs pacts pages pails pains paint pairs paler palms panda panel
panes panic pants paper parks parts party pasta paste patch paths patio pause paved paves pawns
payer peace peach peaks pearl pears pecks pedal peeks peels peeps peers penny perch peril perks
perky pests petal petty phase phone photo piano picks picky piece piers piled piles pills pilot
pinch pined pines pinks pints pious piped piper pipes pitch pivot pixel pizza place plaid plain plane
plank plans plant plate plays plaza plead pleas pleat plods plots pluck plugs plume plump plums
plush poach poems poets point poise poked poker pokes polar poles polls ponds pools popes poppy
porch pores ports posed poses posts pouch pound pours pouts power prank prawn prays press preys
price pride pried pries prime print prior prism prize probe prods prone proof props prose proud
prove prowl proxy prune puffs puffy pulls pulse pumas pumps punch pupil puppy purer purge purrs
purse pushy quack quail quake quart queen query quest queue quick quiet quill quilt quirk quite
quits quota quote raced racer races racks radar radio rafts raged rages raids rails rains rainy
raise raked rakes rally ramps ranch range ranks rants rapid rarer rated rates ratio raven razor
reach react reads ready realm reaps rears rebel reeds reefs reels refer regal reign reins relax
relay relic renew rents repay repel reply reset resin rests reuse rhino rhyme rider rides ridge
rifle right rigid rinds rings rinks rinse riots ripen riper risen rises risks risky rites rival
river roads roams roars roast robes robin robot rocks rocky rodeo rogue roles rolls roofs rooms roomy
roost roots roped ropes roses rotor rough round rouse route rover rowed royal ruder rugby ruins
ruled ruler rules rumor rungs rural rusts rusty sacks sadly safer sagas sages sails saint salad
sales salon salsa salts salty sands sandy satin sauce sauna saved saves sawed scale scalp scaly
scams scans scant scare scarf scars scary scene scent scold scone scoop scope score scorn scour
scout scowl scrap screw scrub seals seams seats sects seeds seeks seems seeps seize sells sends
sense serve seven sever sewed sewer shack shade shady shaft shake shaky shall shame shape shard
share shark sharp shave shawl shear sheds sheen sheep sheer sheet shelf shell shift shine shins
shiny ships shirt shock shoes shone shook shoot shops shore short shots shout shove shown shows
showy shred shrub shrug shuns shuts shyly sided sides siege sieve sifts sighs sight signs silks
silky sills silly since sings sinks siren sites sixes sixth sixty sized sizes skate skids skied skier
skies skill skims skins skips skirt skull skunk slabs slack slain slams slang slant slaps slash
slate sleds sleek sleep sleet slept slice slick slide slime slimy sling slips slits slope sloth
slots slows slugs slump slums slung slush smack small smart smash smear smell smile smirk smoke
smoky snack snags snail snake snaps snare snarl sneak sneer sniff snips snore snort snout snows
snowy soaks soaps soapy soars sober socks sodas sofas soggy soils solar soles solid solos solve
songs sonic sores sorry sorts souls sound soups south sowed space spade spans spare spark spawn
speak spear speck speed spell spelt spend spent spice spicy spied spies spike spiky spill spilt
spine spins spire spite spits split spoil spoke spool spoon spore sport spots spout spray spree
sprig spurs squad squat squid stabs stack staff stage stain stair stake stale stalk stall stamp
stand stank stare stark stars start stash state stays steak steal steam steed steel steep steer
stems steps stern stews stick stiff still sting stink stirs stock stole stomp stone stony stood
stool stoop stops store stork storm story stout stove strap straw stray strip strum strut stubs
stuck study stuff stump stung stuns stunt style sucks suede sugar suing suite suits sulky sunny
super surfs surge sushi swamp swans swaps swarm swats sways swear sweat sweep sweet swell swept
swift swims swing swipe swirl swish swoop sword swore sworn swung syrup table tacks tails taken
taker takes tales talks tally talon tamed tamer tames tangy tanks taper tapes tarts tasks taste
tasty taunt taxed taxes taxis teach teams tears tease teddy teens teeth tells tempo tempt tends
tenor tense tenth tents tepid terms terse tests texts thank thaws theft their theme there these
thick thief thigh thing think third thorn those three threw throb throw thuds thumb thump thyme
ticks tidal tides tiers tiger tight tiled tiles tilts timed timer times timid tints tired tires
title toads toast today toils token tolls tombs toned tones tongs tonic tools tooth topaz topic
torch torso total touch tough tours towed towel tower towns toxic toxin trace track tract trade
trail train trait tramp trams traps trash trays tread treat trees treks trend trial tribe trick
tried tries trims trios trips troll troop trots trout truce truck truly trunk trust truth tubas
tubes tucks tufts tulip tuned tuner tunes tunic turns tusks tutor tweak tweed tweet twice twigs
twine twins twirl twist tying typed types uncle under undid undue unfit unify union unite units
unity unlit untie until unzip upper upset urban urged urges usage users usher using usual utter
vague valid value valve vapor vases vault veils veins venom vents venue verbs verge verse vests
video views villa vines vinyl viola viper viral virus visit visor vista vital vivid vocal voice
voids volts voted voter votes vowed vowel wacky waded wades wafer waged wager wages wagon wails
waist waits wakes walks walls waltz wands waned wanes wants wards warms warns warps warts wasps
waste watch water waved waver waves waxed waxes wears weary weave wedge weeds weeks weeps weigh
weird welds wells whale wharf wheat wheel where which whiff while whine whips whirl whisk white
whole whose wicks widen wider widow width wield wilts wince winds windy wines wings winks wiped
wiper wipes wired wires wiser witch witty wives woken woman women woods woody words wordy works
world worms worry worse worst worth would wound woven wraps wrath wreck wring wrist write wrong
wrote wrung yacht yanks yards yarns yawns yearn years yeast yells yelps yield yokes yolks young
yours youth yummy zebra zeros zoned zones zooms

abbeys aboard abound abroad abrupt absent absorb absurd abused abuses accent accept access accord
accuse aching acorns across acting action active actors actual adapts adding adhere adjust admire
admits adopts adored adores adrift adults advent adverb advice advise aerial affair affect affirm
afford afield afloat afraid afresh agency agenda agents agreed agrees aiding aiming airing aisles
alarms albeit albums alcove alerts aliens alight aligns allege alleys allied allies allows alloys
allude allure almond almost alpine altars alters always amazed amazes ambush amends amount amused
amuses anchor angels angles animal ankles annoys annual answer anthem antler anvils anyhow anyone
anyway apathy appeal appear append apples aprons arcade arched archer arches arctic ardent arenas
argued argues arisen arises armful armies arming armour armpit aromas around arrays arrest arrive
arrows artery artful artist ascend ascent ashore asides asking asleep aspect aspire assert assess
assets assign assist assume assure asthma astray astute asylum atomic attach attack attain attend
attest attics attire auburn audits august author autumn avenge avenue averse averts avoids awaits awaken
awakes awards awhile awning awoken babble babies baboon backed backup badger badges baffle bagels bagged
bailed bakers bakery baking ballad ballet ballot bamboo banana bandit banged banish banjos banked
banker banned banner banter barber barely barged barges baring barked barley barons barred barrel barren
barter basics basing basins basked basket bathed bathes batons batted batter battle bazaar beacon
beaker beamed beards beasts beaten beauty beaver became beckon become beetle before beggar begged
begins behalf behave behind behold beings belief bellow belong belted benign berths beside bestow
betray better beware beyond biased bibles bicker bigger bikers biking billed binary binder births bisect bishop
biting bitten bitter blacks blades blamed blames blanks blasts blazed blazer blazes bleach bleats bleeds
blends blight blinds blinks blocks blonde bloody blooms blouse blurry boards boasts bobbed bodies
boiled boiler bolder boldly bolted bombed bonded bonnet booked boomed boosts booted booths border
boring borrow bosses botany bother bottle bottom bought bounce bouncy bounds bounty bowing bowled
bowler boxers boxing braced braces braids brains brainy braked brakes branch brands brandy braved
braver braves brazen breach breads breaks breath breeds breeze breezy brewed brewer bribed bribes
bricks bridal brides bridge bridle briefs bright brings broken broker bronze brooch brooks brooms
broths browns browse bruise brunch brutal brutes bubble bubbly bucket buckle budges budget buffer
buffet bugged bugles builds bulges bullet bumped bumper bundle bunker burden bureau burger burial
buried buries burned burner burped burrow bursts bushes busier busily bustle butler butter button buyers
buying buzzed buzzer buzzes bypass cabins cables cackle cactus cadets caging called caller calmed
calmer calmly calves camels camera camped camper campus canals canary cancel cancer candid candle
canine cannon cannot canoed canoes canopy canvas canyon capped carbon career caress caring carols carpet
carrot carton carved carves cashed cashes casing casino casket castle casual caters cattle caught
caused causes cavern caving cavity ceased ceases cedars celery cellar cellos cement censor census
center centre cereal chains chairs chalks champs chance change chants chapel charge charms charts
chased chases chasms chatty cheats checks cheeks cheeky cheers cheery cheese cheesy cheque cherry
chests chewed chicks chiefs chills chilly chimed chimes chirps chisel choice choirs choked chokes
choose choppy chords chores chorus chosen chrome chubby chunks chunky church churns ciders cigars
cinder cinema cipher circle circus cities citing citrus claims clammy clamps clangs clasps classy
clause clawed cleans clears clench clergy clerks clever clicks client cliffs climax climbs clinch
clings clinic cloaks clocks clones closed closer closes closet clothe cloths clouds cloudy clover
cloves clowns clumps clumsy clutch coarse coasts coated coaxed coaxes cobalt cobras cobweb cocoon
coding coerce coffee coffin coiled coined colder coldly collar colons colony colors colour column
combat combed comedy comets comics coming commas commit common compel comply concur condor confer
convex convey convoy cooked cooker cookie cooled cooler copied copies coping copper corals corner
corpse cosmic cosmos costly cotton coughs counts county couple coupon course courts cousin covers
covert coward cowboy coyote cracks cradle crafts crafty cramps craned cranes cranky crater crates
craved craves crawls crayon creaks creaky creams creamy crease create credit creeds creeks creeps
creepy crests crimes cringe crisis crisps crispy critic croaks crooks crouch crowds crowed crowns
cruise crumbs crunch crusts crusty crutch crying cuckoo cuddle curbed curfew curing curled curses
cursor curved curves custom cutest cutoff cutter cycled cycles cymbal dabbed dagger dainty damage
dammed dampen damper danced dancer dances danger dangle daring darken darker darkly darted dashed
dashes dating dawned dazing dazzle deadly deafen dealer dearer dearly deaths debate debris debtor debuts
decade decays deceit decent decide decode decoys decree deduce deduct deemed deepen deeper deeply
defeat defect defend defied defies define deform defuse degree delays delete deltas deluge deluxe
delved delves demand demise demons denial denied denies denote dental dented depart depend depict
deploy deport depots depths deputy derail deride derive desert design desire detach detail detain
detect deters detest detour device devils devise devote devour devout dialed dicing diesel differ
digest digger digits dilute dimmed dimmer dimple diners dinghy dining dinner dipped direct disarm
dishes dismal dismay disown divers divert divide divine diving docile docked doctor dodged dodges
dollar domain domino donate donkey donors doodle doomed dosage dotted double doubts dozens dozing
drafts dragon drains dramas draped drapes drawer dreads dreams dreamt dreamy dreary dredge drench
driest drifts drills drinks driven driver drives droned drones drools droops drowns drowsy dryers
drying ducked dugout duller dumped during dusted duster duties dwells dyeing eagles earned earner
earthy easels easier easily easing eaters eatery eating ebbing echoed echoes edging edible edited
editor effect effort eighth eights eighty either ejects elapse elated elbows elders eldest elects
eleven elicit eloped elopes eluded eludes emails embark embers emblem embody embryo emerge empire
employ enable enacts enamel encode encore ending endure energy engage engine engulf enigma enjoys
enlist enough enrage enrich enroll ensure entail enters entice entire entity envied envies enzyme
equals equate equips equity erased eraser erases erects eroded erodes errand errors erupts escape
escort essays estate esteem etched etches ethics ethnic evaded evades evenly events evoked evokes
evolve exceed excels except excess excite excuse exempt exerts exhale exiled exiles exists exited
exotic expand expect expels expert expire export expose extend extent extras eyeing eyelid fables
fabric facade facets facial facing factor fading failed faints fairer fairly faiths faking falcon
fallen falter family famine famous fanned farmed farmer fasten faster father fathom fatter faucet
faults faulty favors favour faxing feared feasts feeble feeder feline fellow female fenced fences
fender ferret fevers fewest fiasco fibers fickle fiddle fidget fields fiends fierce fifths fights figure filing
filled filler fillet filmed filter filthy finale finals finder finely finest finger fining finish
finite firing firmer firmly fiscal fished fishes fitted fitter fixing fizzle flaked flakes flamed
flames flanks flared flares flashy flasks flatly flaunt flavor flawed fleece fleets flexed flexes
flicks flight flimsy flinch flings flints flirts floats flocks floods floors floppy floral flowed
flower fluent fluffy fluids flurry flutes flyers flying foamed fodder fogged foiled folded folder follow
fonder fondly fooled forage forbid forced forces forest forged forges forget forgot forked formal
format formed former forums fossil foster fought fouled fourth framed frames frauds freaks freely
freeze frenzy fridge friend fright frills fringe frisky frolic fronts frosts frosty frothy frowns
frozen frugal fruits fruity frying fueled fuller fumble fuming funded fungus funnel furrow fusing
fusion fussed fusses futile future gadget gagged gained galaxy galley gallon gallop gamble gander
gaping garage garden gargle garlic garnet gasped gather gauged gauges gazing gender genies genius
genres gentle gently gerbil geyser ghosts giants gifted giggle ginger girder giving gladly glance
glands glared glares glazed glazes gleams glided glider glides glints glitch global globes gloomy
glossy gloves glowed gluing gnawed gnomes gobble goblet goblin golden golfer gorges gospel gossip
gotten govern graced graces graded grades grains grainy granny grants grapes graphs grasps grassy
grated grater grates gravel graves grazed grazes grease greasy greedy greens greets grieve grille
grills grinds grisly gritty groans grocer grooms groove grotto ground groups grouse grovel groves
grower growls growth grubby grudge grumpy grunts guards guests guided guides guilds guilty guitar
gulped gushed gushes gutter habits hacked hacker haggle hailed halted halter halved halves hamlet
hammer hamper handed handle hangar hanger happen harass harbor harden harder hardly harmed hassle
hasten hating hatred hauled haunts havens having hazard headed header healed healer health heaped
hearth hearts hearty heated heater heaved heaven hectic hedged hedges heeded height helium helmet
helped helper herald herbal herded hereby heresy hermit heroes heroic herons hiccup hidden hiding
higher highly hijack hikers hiking hinder hinged hinges hinted hippos hiring hissed hisses hoards
hoarse hobble hockey hoists holder hollow homage homely honest honked honors honour hooded hooked
hooray hooted hooves hoping hopped horned hornet horrid horror horses hosing hosted hostel hotels hotter
hounds hourly housed houses hovers howled huddle hugely hugged humane humans humble hummed humour
hunger hungry hunted hunter hurdle hurled hurtle hushed hushes hustle hybrid hyenas hyphen icicle
iciest iconic ideals idioms idiots idling igloos ignite ignore iguana images immune impact impair
impart impede import impose impure inches income incurs indeed indent indigo indoor induce infant
infect infers influx inform infuse inhale inject injure injury inland inlets inmate innate inputs
insane insect insert inside insist insult insure intact intake intend intent intern invade invent
invert invest invite invoke inward iodine ironed ironic island issued issues italic itched itches
itself jabbed jackal jacket jagged jaguar jailed jammed jargon jeered jerked jersey jester jewels
jigsaw jingle jockey jogged jogger joined joints jokers joking jolted jostle jotted jovial joyful
joyous judged judges juggle juices jumble jumped jumper jungle junior juries jurors karate kayaks
keener keenly keeper kennel kernel kettle keypad kicked kidnap kidney killed killer kinder kindle
kindly kissed kisses kitten knacks kneads kneels knight knives knocks koalas labels labors labour
lacing lacked ladder ladies ladles lagged lagoon lament lances landed lapped lapsed lapses laptop
larder larger lasers lashes lasted lastly lately latent latest lather latter laughs launch laurel lavish
lawful lawyer layers laying layout lazier lazily leader league leaked leaned leaner leaped learns
learnt leased leases leaves ledger ledges legacy legend legion lemons lender length lenses lentil
lessen lesser lesson lethal letter levels levers liable lichen licked lifted lights likely liking
lilacs lilies limber limits limped linear linens liners linger lining linked liquid liquor listed
listen liters litres litter little lively livers living lizard llamas loaded loathe loaves locals
locate locked locker locket locust lodged lodger lodges logged lonely longed longer looked loomed
looped loosen looser looted losers losing losses lotion louder loudly lounge lovely lovers loving
lowers lowest lumber lunged lunges luring lurked luxury lyrics madder maggot magnet magpie maiden
mailed mainly makers makeup making malice mallet mammal manage manger mangle maniac manner manors
mantle manual manure maples mapped marble margin marina marine marked marker market maroon marrow
martyr marvel mascot mashed mashes masked masons masses master mating matrix matter mature mayhem
mayors meadow meaner measly medals meddle median medics medium medley mellow melody melons melted
member memoir memory menace mended mental mentor merely merged merger merges merits messed messes
metals meteor meters method metres metric midday middle midway mighty milder mildew mildly milked
milled mimics minced minded miners mingle mining minnow minors minute mirage mirror misery misfit
mishap misled missed misses misuse mitten mixers mixing moaned mobile mocked models modems modern
modest modify module molten moment monkey months mopped morale morals morbid morsel mortal mortar
mosaic mosque mosses mostly motels mother motion motive motors moulds mounds mounts mourns mousse
mouths movies moving mowers mowing muddle muffin muffle mugged mumble murals murder murmur muscle
museum musket mussel muster mutant mutate muting mutiny mutter mutton mutual muzzle myriad myself
mystic nagged nailed namely naming napkin napped narrow nation native nature nausea nearby neared
nearer nearly neater neatly nebula nectar needed needle negate nephew nerves nested nestle netted
nettle neural neuron newest nibble nicely nicest niches nickel nieces nights nimble nimbly ninety ninths nipped
nobles nobody nodded noises nomads noodle normal notice notify noting notion novels novice nozzle
nuance nudged nudges nugget number nursed nurses nutmeg obeyed object oblige oblong obsess obtain
obtuse occupy occurs oceans octave oddest oddity offend offers office offset oiling oldest olives
onions online onward oozing opaque opened opener openly operas oppose optics opting option oracle
orally orange orator orbits orchid ordeal orders organs orient origin ornate orphan osprey others
otters ounces outage outcry outfit outing outlaw outlay outlet output outrun outset outwit overdo
overly owners owning oxygen oyster pacing packed packet padded paddle paints paired palace palate
palest pallet paltry pamper pandas panels panics panted pantry papaya papers parade parcel pardon
parent parish parity parked parlor parody parole parrot partly passed passes pasted pastel pastes
pastor pastry patchy patent patios patrol patron patted patter paused pauses paving paying peaked
peanut pearls pearly pebble pecked pedals peeked peeled peeped peered pegged pellet pelvis pencil
people pepper perils period perish permit person pester petals petite petrol petted pewter phased
phases phobia phoned phones photos phrase pianos picked picket pickle pickup picnic pieced pieces
pierce pigeon piglet piling pillar pillow pilots pimple pining pinned piping pirate pistol piston
pitied pities pivots pixels pizzas placed places placid plague plains planes planet planks plants
plaque plasma plated plates played player plazas pleads please pleats pledge plenty pliers plight
plough plucks plucky plumes plunge plural pocket podium poetic poetry points pointy poised poison
pokers poking police policy polish polite polled pollen poncho ponder ponies poodle pooled poorer
poorly poplar popped porous portal porter posing possum postal posted poster potato potent potion
potted potter pounce pounds poured pouted powder powers praise prance pranks prawns prayed prayer
preach prefer prefix pretty preyed priced prices prides priest primal primed primer primes prince
prints prisms prison prized prizes probed probes profit prompt proofs propel proper proved proven
proves prowls pruned prunes prying public puddle puffed puffin pulled pulley pulpit pulsed pulses
pumice pumped punish pupils puppet purely purest purged purges purify purity purple purred purses
pursue pushed pushes puzzle python quacks quails quaint quakes quarry quarts quartz queens quench
quests queued queues quiche quills quilts quirks quirky quiver quotas quoted quotes rabbit rabble
racers racial racing racket radars radial radios radish radius raffle rafter ragged raging raided
raider rained raised raises raisin raking ramble rammed rancid random ranged ranger ranges ranked
ransom ranted rapids rapped rarely rarest rarity rascal rashes rather ratify rating ration ratios
rattle ravage ravens ravine razors reacts reader really realms reaped reared reason rebate rebels
reboot reborn rebuke recall recede recent recess recipe recite reckon recoil record redder redeem redoes
redone reduce reeled refers refill refine reflex reform refuel refuge refund refuse refute regain
regard regent regime region regret reigns reject rejoin relate relays relent relics relied relief
relies relish relive reload remade remain remake remark remedy remind remote remove rename render
renews renown rental rented reopen repaid repair repays repeal repeat repels repent replay report
reread rescue resent resets reside resign resins resist resort rested result resume retail retain
retell retina retire retold retort return reused reuses reveal revere revert review revise revive
revoke revolt reward rewind rhinos rhymed rhymes rhythm ribbon richer riches richly ridden riddle
riders ridges riding rifles rigged rights rinsed rinses rioted ripens ripest ripped ripple rising
risked ritual rivals rivers roamed roared roasts robbed robber robins robots robust rocked rocker
rocket rodent rodeos rogues rolled roller rookie roosts rooted roping roster rotary rotate rotors
rotted rotten rounds roused rouses routed router routes rovers rowing rubbed rubber rubble rubies
rudder rudely rudest ruffle rugged ruined rulers ruling rumble rumors rumour runner runway rushed
rushes rusted rustic rustle sacked sacred sadden sadder saddle safari safely safest safety sagged
sailed sailor saints salads salami salary saliva salmon salons saloon salted salute sample sandal
sanity sashes satire saucer sauces saunas savage saving savory sawing saying scaled scales scalps scarce
scared scares scenes scenic scents scheme school scolds scones scoops scopes scorch scored scorer
scores scorns scours scouts scowls scrape scraps scrawl scream screen screws scribe script scroll
scrubs sculpt scurry scythe sealed search season seated second secret sector secure sedate seeded
seeing seeker seemed seeped seesaw seized seizes seldom select seller selves senate sender senior
sensed senses sensor sentry sequel sequin serene serial series sermon served server serves sesame
settle sevens severe severs sewage sewers sewing shabby shacks shaded shades shadow shafts shaggy
shaken shaker shakes shamed shames shaped shapes shards shared shares sharks shaved shaves shawls
shears sheets shells shelve sherry shield shifts shifty shines shirts shiver shocks shoddy shoots
shores shorts should shouts shoved shovel shoves showed shower shrank shreds shrewd shriek shrill
shrimp shrine shrink shroud shrubs shrugs shrunk sicken sicker sickle sickly siding sieges sieves
sifted sighed sights signal signed silent silken silver simile simmer simple simply sinful singer
single singly sinned siphon sipped sirens sister sitcom sitter sizing sizzle skated skater skates
sketch skewer skiers skiing skills skinny skirts skulls skunks slants slates sledge sleeps sleepy sleeve
sleigh sleuth sliced slices slider slides slight slings sliver slogan sloped slopes sloppy sloths
slouch slowed slower slowly sludge slumps smacks smears smells smelly smiled smiles smirks smoked
smoker smokes smooth smudge snacks snails snakes snappy snared snares snarls snatch sneaks sneaky
sneers sneeze sniffs snooze snored snores snorts snouts snowed snugly soaked soared sobbed soccer
social socket sodium soften softer softly soiled solace solder solely solemn solved solver solves sombre
sonata sonnet sooner soothe sorbet sorely sorrow sorted sought sounds source sowing spaced spaces
spades spared spares sparks sparse spawns speaks spears specks speech speeds speedy spells spends
sphere sphinx spiced spices spider spiked spikes spills spinal spines spiral spires spirit splash
spleen splice splint splits spoils spoilt spoken spokes sponge spongy spooky spools spoons spores
sports sporty spotty spouse spouts sprain sprang sprawl sprays spread sprees sprigs spring sprint
sprite sprout spruce sprung spying squads square squash squats squawk squeak squeal squids squint
squire squirm squirt stable stacks staffs staged stages stains stairs staked stakes stalks stalls
stamps stance stands stanza staple starch stared stares starry starts starve stated states static
statue status stayed steady steaks steals steams steamy steeds steers stench stereo stewed sticks
sticky stifle stigma stings stingy stinks stinky stitch stocks stocky stolen stomps stones stools
stoops stored stores storks storms stormy stoves strain strait strand straps straws strays streak
stream street stress strewn strict stride strife strike string stripe strips strive strode stroke
stroll strong strove struck strums struts studio stuffs stuffy stumps stunts stupid sturdy styled
styles subdue submit subset subtle subtly suburb subway sucked sudden suffer suffix sugars sugary
suited suites suitor sulfur sullen sultan summed summer summit summon sundae sunken sunlit sunset
superb supper supple supply surely surest surfed surfer surged surges survey swamps swampy swarms swayed
swears sweats sweaty sweeps sweets swells swerve swings swiped swipes swirls switch swivel swoops
swords symbol syntax syrups system tables tablet tacked tackle tactic tagged tailor taking talent
talked talker taller talons tamest taming tamper tandem tangle tanker tanned tapers tapped target
tariff tartan tassel tasted tastes tattoo taught taunts tavern taxing teacup teamed teapot teased
teaser teases teller temper temple tempos tempts tenant tended tender tendon tennis tenors tensed
tenses tenths tenure terror tested tester tether texted thanks thatch thawed thefts theirs themes
theory thesis thighs things thinks thinly thirds thirst thirty thorns thorny though thrash thread
threat threes thrice thrift thrill thrive throat throbs throne throng thrown throws thrush thrust
thumbs thumps thwart ticked ticket tickle tidied tidier tidies tigers tiling tilted timber timely
timers timing tinder tingle tinier tinker tinkle tinsel tinted tipped tiptoe tirade tiring tissue
titled titles toasts toffee toggle toiled toilet tokens tomato tongue tonics toning tonsil topics
topped topple tossed tosses totals toucan touchy toured toward towels towers towing toxins traced
traces tracks tracts traded trader trades tragic trails trains traits tramps trance trauma travel
treads treats treaty treble tremor trench trends trendy trials tribal tribes tricks tricky trifle
triple tripod trolls troops trophy tropic trough troupe trowel truant truces trucks trudge truest trunks
trusts trusty truths trying tucked tugged tulips tumble tumult tundra tuners tunics tuning tunnel
turban turkey turned turnip turret turtle tussle tutors tuxedo tweaks tweets twelve twenty twinge
twirls twists twitch tycoon typing typist tyrant uglier umpire unable unborn uncles undone unduly
uneasy uneven unfair unfold unfurl unhurt unions unique unison united unites unjust unkind unless
unlike unload unlock unmask unpack unpaid unplug unread unreal unrest unripe unroll unruly unsafe
unsaid unseen unsung unsure untidy untied unties untold untrue unused unveil unwary unwell unwind
unwise unwrap unzips upbeat update upheld uphill uphold upkeep uplift upload uproar uproot upsets upshot
upside uptake upward urchin urgent urging usable usages useful ushers utmost utters vacant vacate
vacuum vainly valley valued values valves vandal vanish vanity vapors vapour varied varies vastly
vaults vector veiled velvet vendor veneer vented venues verbal verges verify vermin verses versus
vessel viable victim victor videos viewed viewer vigour villas violas violet violin vipers virtue
vision visits visors vistas visual voiced voices voided volley volume vortex voters voting vowels
vowing voyage vulgar waddle wading wafers waffle wagers wagged waging wagons wailed waists waited
waiter waiver waking walked walker walled wallet wallow walnut walrus wander waning wanted warble warden
warmed warmer warmly warmth warned warped warren washed washer washes wasted wastes waters watery
wavers waving waxing weaken weaker weakly wealth weapon wearer weasel weaved weaver weaves webbed
wedged wedges weeded weekly weighs weight welded welder wetter whales wheels wheeze whimsy whined
whines whirls whisks whisky whites wholly wicked wicker wicket widely widens widest widows widths
wields wiggle wilder wildly willow wilted winced winces window winged winked winner winter wintry wipers
wiping wiring wisdom wisely wisest wished wishes wither within wizard wobble wobbly woeful wolves
wombat wonder wooded wooden woolly worked worker worlds worsen worthy wounds wreath wrecks wrench
wretch wrings wrists writer writes writhe wrongs yachts yanked yawned yearly yearns yelled yellow
yelped yields yogurt yonder youths zapped zebras zenith zeroes zigzag zipped zipper zombie zoning
zoomed
