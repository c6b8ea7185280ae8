ado ads aft aha ahs ail alp amp app asp auk awl aye baa bah boa boo bot bra bum bur cad cam caw cob
con coo cox cur doe don dub dud duh dun eek eke eon ere erg err eta ewe fen fey fez fib fie fob fro
gab gal gin gnu goo hag hah haw hew hex hmm hob huh ifs ilk ins ire irk jay jib jut koi lax lea lei
lob lop lug lye mar maw max mid mod moo nab nah nay nee nib nil nit nth oaf ode oft ohm ohs ooh orb
orc ova pep phi pip ply pox pro psi pug qua ref rep rev rho roe sac sax sex sic sim sis sod sol sop
sty sub tad tat tau tee thy tic tom tot tun tut tux ugh ump ups vex vie vim wad wan wee wok woo yap
yaw yay yea yen yep yew yin yip yon yum zed zen zit

abed abet ably abut aced achy acme acne agog ague ahem ahoy aide ails alas ales alga alms aloe alps alum
amen ammo amok amps anon ante anti aped apps aqua aria arks arty ashy asps atop auks aura aver avow awls
baas babe bade balk bane barb bard barf bash bate bawl beau beta bevy bide bile bilk blab blah blip bloc boas
bode boon boos bots bout boxy bran bras brat bray brie brig buff bums bung burg burr burs busk byte cads cams
cant carp cask caws cede chai char chit chow chug chum ciao clef clod clot cloy cobs coda cods coif coke
coma cons coop coos coot coup cowl crag crud crux cull curd curs curt cusp cyan cyst czar dace daft dais
dale dame damn dank darn daub dean deli dell dewy dill dime ding dint diss diva dodo doer doff dojo
dole dolt dons dope dork dorm dosh dote doth dour dram drat dubs duct dude duds dues dung dunk dupe dyer earl
eddy eked ekes elks emir eons ergo ergs errs espy euro ewer ewes fain faun faux faze fend fens fest
feta fete fiat fibs fief fife fink flab flak flan flax flay flit floe flog flue flux fobs fogs ford fore
foxy fray funk furl gabs gaff gaga gait gala gall gals gamy garb gash gawk geek geez gent ghee gild gill
gilt gins gird gist glen glob glut gnat gnus goad goof goon gore gosh gout grad grog gunk guru hags hale
hark hart hash hath haws heck heft hemp hewn hews hick hilt hiya hoax hobo hobs hock hoed hone huff hulk hunk
husk hype ibex ibis icky idly iffy info iota irks jack jamb jays jell jibe jibs jilt jinx jive jowl
judo jute juts keel kerb kine kink kith lacy lank lass lath laud laze leas leer leis levy lewd lien
lieu lilt limo ling lint lira lisp loam lobs loch loci lode loin loll loon lope lops lore lout luge lugs
lull lust lute lynx lyre mace mage magi maim mama mars mart maul maws mead meld meme meow mesa meta
mete mica midi mien miff mime mini minx mire miso mite mitt mojo mold molt mono moos moot mope morn mote mown
mull murk muse mush musk mutt nabs nape nary nave nerd nibs nick nigh nits nope nosh nova nude null
oafs odes odor ohms oink okra oops opus orbs orca orcs orzo oust outs pall pang papa pare pate peal
pelt pent peon perm pert phew pied pike ping pips pish pita pith pixy plop plow ploy pock poky pomp posy pram
prep prig prof prom pros prow puce puck pugs puke punk punt pupa purl putt pyre quad quay quid quip racy raja
rand rapt rasp rave raze ream reek refs rend reps revs rhea rife riff rift rile rime ritz roan roes roil
romp rook ropy rota rote rout roux rove rube rued ruff rump rums rune runt ruse sacs sago saps sari
sate sawn scab scat scum sear seer semi serf sexy sham shim shod shoo silo silt sims sine sire skew
skit slat slaw slay slew slob sloe slog slop slur snob snot snub sods sops soya spar spec spew spry spud stag
stat stow stud subs suds suet sulk sumo sump swab swag swig sync taco tads talc tamp tang tare tarn
taro tarp tars teak teat tech teed teem tees temp tern thee thou thug tics tiff tine toed toga tome toms
tong toot tort tosh tote tots tout trod tsar tuna tuns tush tutu twee twit twos tyke typo tyre unto urea
vale vamp vane veer vend vial vibe vied vies viol visa vise vole wadi wads waft waif ware watt weal
wean weft weir welt wend wham whee whet whew whey whir whit whiz whoa wiki wimp wisp woad woes woks womb
wont woof woos wows wren writ yack yaps yawl yaws yens yeti yews yogi yore yowl yuan yuck yule yurt
zany zeta zing zits

aback abate abets abhor abide abode abort abuts abuzz abyss acing acrid adage adder adieu adobe aegis
affix afire agape agate agave aglow aides ailed alack alder alibi allay allot aloes aloha altos
amass amble amigo amity amply angst anime anise annex annul anode antic antsy aorta aphid aping arbor arced
ardor argon argot arias arson artsy ascot aspen aspic assay aster atone auger augur aunty aural
auras autos avast avian axial axing axiom azure baaed baled baler balks balsa banal banes barbs bards barmy
baser baste bated batty bawdy bawls bayed bayou beady beaus beaut bebop beefy befit beget belay
belch belie belle beret beryl beset betas betel bevel bezel bicep bided bides bigot bilge bilks
binge biome biota biped bitty blare blase bleep blest blimp blips blitz bloat blocs bloke bluer blurb
blurt boded bodes boggy boned bongo booed boons boozy borax borer borne boron bosom botch bough bouts
bowel brash brats bravo brawn briar briny broil bruin brunt buffs bulks bungs burro burrs butch butte bytes
byway cabal cacao cache cacti caddy cagey cairn cameo caned canny canon caper carat carer caret
carob carps cased casks caste catty cawed ceded cedes chafe chaff chard chars chary cheep chide chimp
chits chive chock chomp chuck chump chums chute cinch circa clack clank cleat clefs cleft clime clink
clods clots clout cluck clued clunk codas coder comas combo comfy conch condo conic cooed coops coots copse
corgi corns corny corps coupe coups coven covet covey cowed cower cowls coyly crags crank crass credo
crepe crick crier crimp crock crone crony croon cruet crypt cubed cubit culls cumin curds curio
curvy cushy cusps cyber cynic cysts czars dales dally dames damns dandy darns datum daunt deans
debit debug decaf decal decor decry defer deice deify deign deity delis dells demur derby detox
deuce dicey dimes dimly dingo dingy dinky diode dirge ditto ditty divan divas divot dodgy dodos
doers dogma dojos doled doles dolly dolts domed dopey dorms dosed doted dotes dotty douse dowdy dowel downs
downy dowry doyen drake drams drawl dregs drily droid droll dross druid dryly duchy ducts dudes
dulls dully dumpy dunce dunks duped dupes dusky duvet earls edict edify egged egret eider eking elate
elegy elfin elide embed emcee emote endow ennui enrol ensue envoy epoch epoxy erred ester ether
ethic ethos euros evens evict evils ewers exalt extol exude exult eyrie fairs farce fared fasts fated
fauna fazed fazes feign feint fells felon femur fends feral ferny fests fetal fetes fetid fetus
fibre fiefs filch filer filet filly filmy finch fixer fjord flail flays fleck flier flits floes
flogs flout flues fluke flume flunk foist folio foray fords forgo forte fount foxed foyer frays freer
friar frisk frock frond fryer fugue furls fusty gable gaffe gaily gaits galas galls gamed gamer gamma
gamut gassy gated gaudy gauze gavel gawks gawky gecko geeks geeky gents genus geode ghoul gilds gills
gimme girds girth gizmo glade glean glens glitz gloat globs gluts glyph gnats goads godly golem
golfs golly goody goofs goofy goons gored gores gorse gouge gourd grads graft grail grebe gripe grits
grope grout gruel guava guile guise gulch gully gumbo gummy guppy gurus gusty gutsy haiku hammy
harpy harry harts hater heady hefts heist helix henna hertz hewed hexed hexes hicks hilts hoary
hobos hocks hokey holed homer homey honed hones hooch horde hovel howdy huffs huffy hulks humus hunks
husks hydra hyped hyper hypes icily idler idyll iliac imbue impel inane inapt indie infix ingot inked
inlay inset inter inure ionic iotas irked islet jacks jaded jambs jaunt jests jetty jiffy jilts
jived jives joist joule joust jowls kaput karat karma kazoo kebab keels kerbs keyed khaki kinks
kinky kiosk kitty knave knell knoll kooky krill kudos laden lager laity lamer lapel larva lasso
latex lathe laths latte lauds lazed lazes leach leant leers leery leggy legit lemma lemur leper
levee libel liege liens lifer liken lilts limbo limos lingo lipid lisps lithe livid loafs loamy
loath lochs locus lodes lolls loner loons loopy loped lopes lorry louse louts lucre lulls lupin lurid
lusty lutes lymph lyres macaw maces macho macro mafia mages magma maims mains mamas mamba manga
mangy manic manna manse marts matey maths matte mauls mauve maxim mealy mecca melds melee memes
meows mesas meted metes metro micro midge milks mimed mimes minim minks minty mired mires miser mites
mitts mocha modal mogul molar molds moldy molts mooch mooed moped mopes moray morel morph motes
motif moult mousy mucky mucus muggy mulch mulls mused muses musky mutts myrrh nacho nadir nanny napes
natal natty navel naves neigh nerds nerdy nervy newsy nexus nicks nifty ninja ninny nippy nitro
nobly nodal nonce noose nosed nosey numbs nymph oaken oases obese ochre octal octet odium odour
offal oiler oinks okapi olden oldie omega oomph opals opine opium orcas ousts outed outgo ovary ovate
overt ovine ovoid owlet oxbow oxide pacer paddy padre paean pagan paged pager paled pales palsy
pangs pansy papal papas parch pared pares parka parry parse pasty pates patty pawed payee peaky
peals peaty pecan peeve pelts penal pence peons peony peppy perms pesky pesto phial phony piety
piggy pikes pilaf pings pinky pinto pique piste pitas pithy pixie plait plied plies plonk plops
plows ploys plumb podgy polka polyp pooch pored poser posit posse potty prate preen preps prigs privy
proms prong prows prude psalm pucks pudgy pulps pulpy punks punts pupae puree putts putty pylon
pyres quads quaff qualm quark quash quasi quays quell quips rabbi rabid radii radon ramen rangy
rasps raspy ratty raved ravel raves rayon razed razes reams rearm rebar rebus rebut recap recur redid
reedy reeks refit rehab relit remit remix rerun retch retro retry revel revue rheum riffs rifts
rigor riled riles riser ritzy rivet roach roans robed romps rondo rooks rosin rouge routs roved roves
rowan rowdy rower rubes ruddy ruffs rumba rummy rumps runes runic runny runts rupee ruses saber
sable sabre saggy sakes sally salve salvo samba saner sappy saris sassy sated sates satyr saucy saute
saver savor savvy scabs scald scamp scion scoff scoot scram scree scrum scuba scuff seamy sears
sedan sedge seedy seers segue seine sepal sepia serfs serif serum servo setup shale shams shank
sheaf sheik shier shims shire shirk shoal shoos shorn shrew shuck shunt shush sidle sigma silos
silty sines sinew singe sinus sires sisal sitar skein skews skiff skimp skits skulk slake slats
slave slays slink slobs slogs sloop slops slosh slunk slurp slurs slyly smelt smite smith smock
smote snide snipe snobs snoop snubs snuck snuff softy sonar sooty soppy sorer soupy sours spank
spars spasm spate specs sperm spews spiel spiny splat splay spoof spook spoor sprat spuds spurn
spurt squib stags staid stats stave stead stein steno stent sties stile stilt stint stoat stoic
stoke stows strew strop studs stunk suave sulks sumac surer surly swabs swami swath swede swigs
swill swoon sylph syncs synod tabby taboo tacit tacky tacos taffy taint tamps tango tangs taped
tapir tardy tarns tarot tarps tarry taser tatty taupe tawny teary teems teeny telex telly tenet
tenon terns testy thane theta thine thong thrum thugs tiara tibia tiffs tilde tines tinge tinny
tipsy titan tithe tizzy toady toddy togas tomes tonal toner tonne toots torte torus toted totem
totes touts toyed trawl triad trice trill tripe trite trope troth trove truer trump truss tryst
tubby tuber tulle tummy tumor tunas turbo tutus tuxes twain twang tween twill twits tykes typos
tyres udder ulcer ultra umber umbra uncut unmet unpin unset unwed upend usurp uteri vales valet
valor vanes vapid veers vegan verve vexed vexes vials vibes vicar vices vigil vigor visas vises
vixen vodka vogue voles vomit vroom vying wader wafts waifs waive waken wanly wares warty watts
waxen weans weedy weepy wefts weirs welts wends whack whelk whelp whets whims whiny whirs whoop
whorl wight wilds wills wimpy winch wisps wispy wombs wonky wooed woofs wools woozy wormy wowed wrack
wreak wrens wrest wryly xenon xylem yahoo yetis yikes yodel yoked yokel yowls yucca yucky yurts
zesty zilch zings zippy zonal

abacus abated abates abduct abhors abided abides abject ablaze abodes aborts accede accost accrue
acidic acquit acumen adages adders addict adjoin adorns adroit aerate agates aghast ailing airbag
airily airway albino alders alibis alkali allays allots alpaca alumni ambled ambles amidst amigos
amoeba amoral amulet analog anemia angled angler angora anklet anneal annuls anodes anoint anorak antics
aortas aphids aplomb appall arable arbors arcane ardors argent armada armory arouse artier ascots
aspens assail assays assent astern asters astral atoned atones atrium attune augers augurs auntie
aurora avails avatar aviary avidly axioms azalea baaing babied bacons baited baleen balers balked balsam
bangle bantam barbed barman basalt basset basted bastes bather batten bauble bawled baying beaded
beagle beanie bearer beater bedbug bedded bedlam beeped befall befell behest belfry belied belies bemoan
bemuse berate bereft berets besets bestir betels bezels biceps biding bigots bikini bilked billow
binged binges binned biomes bionic biopsy bipeds birdie bistro blanch blared blares bleary blimps blithe
bloats blokes blonds blotch blower bluffs bluish blunts blurbs blurts boated bobbin bobcat bodice bodily
boding bogged boggle bomber bongos bonsai booing borers bossed boughs bovine bowels bracer braise brassy
brawls brawny breast breech broach brogue broils broods bruins brunts bucked budded budged buffed
bulged bumble bungee bungle bunion bunked burble burlap burros bursar bushel busied busies busker
buttes bygone byline byword cabals cabled cached caches cairns cajole calico callow callus camber
cameos canape candor caning canker canned canons canter canton capers caplet captor carafe carats
careen carers carets carnal carted cartel carver casein cashew caster castes castor catchy catnap
catnip caucus causal caveat caviar ceding chafed chafes chalet chalky chaser chaste cheeps cherub
chided chides chilli chimps chives choral chucks chumps chutes cicada citron clacks clamor clanks
claret cleats cleave clefts cleric cliche climes clinks clique cloche cloned clouts clucks cobble
coddle coders cogent cognac cohere cohort collie combos comely condos conned consul cooing coolly
cooper copier copses cordon corgis cornea cornet corona corpus corral corset cortex cosine cougar
coupes covens covets cowers crabby craggy cranks cranny crated cravat craven crazed creche credos
creole crepes cricks criers crimps crises crocks crocus crones croons crotch cruder cruets crummy
crypts cubing cubits cuddly cudgel cuffed culled cupola cupped curate curdle curios curlew cursed
curtly curtsy cutlet cyborg cyclic cynics dabble daemon dahlia damask damned damsel dander dapper
dapple darned daunts dawdle deacon deaden dearth debase debits debugs debunk decals decamp decant
decked decors deface defame defers defile defray deftly deiced deices deigns delude demean demote
demure demurs denier denser depose desist despot dialog diaper diatom dictum dieted dilate dimwit dingos
diodes dipole dipper dirges disbar discos dished dispel distal distil disuse dither divans divest divots doable
docket dodder dodger dogged dogmas doling dollop donned dorsal dosing dotage doting doughy doused
douses dowels dowser doyens drafty drakes draper drawls dressy driers drivel droids droopy droves drudge druids
drunks dubbed dueled duffel dulcet dulled dunces dunked duping duplex duvets dwarfs dynamo earful
earwig easter eclair eddies edicts effigy eggnog egoism egress egrets eiders elates elided elixir
embeds emboss emcees emojis emoted emotes enamor encamp encase endear endows enmesh enmity enrols ensign
ensued ensues entrap entree envoys epochs ermine errant errata erring ersatz eschew esters ethane
ethers eulogy eureka evened evicts evilly evince excise exhort exhume exodus expend expiry extant
extort exuded exudes eyeful eyelet eyries fabled facile fallow fandom farces faring farrow fasted
fatten fawned fazing fealty fedora feeler feigns feints feisty felled felons felony femurs fencer
fended fennel fervid fervor fester fetter feudal feuded fiance fibbed fibres fiesta filers filial finery
firmed fisher fitful fixate fixers fizzed fizzes fjords flabby flagon flails flange flaxen flayed
flecks fleecy fleshy flinty floret florid flours floury flouts flukes flumes flunks fluted foible
folios foment fondle fondue footed footer forays forger fortes founts foyers fracas frappe frayed
freest fresco friars friary frieze frigid frilly frisks frizzy frocks fronds frumpy fryers fugues
fungal furled furore gabbed gables gaffes gaggle gaiety gainer gaiter galled galore gambit gambol
gamers gaming gamuts gannet gantry garble garish garner garret garter gashed gashes gasket gassed gavels gawked
gazebo geared geckos geezer geisha gelato gelled genera genial genome gentry geodes ghetto ghouls
gibbon giblet gilded gimlet girded girdle girths gizmos glades glassy gleans glibly gloats glower
glumly gluten glyphs goaded goalie goatee goggle golems golfed goodly goofed gooses gopher gorged
goring gothic gouged gouges gourds grader grafts grails grange gratin gratis graven graver grazer
grebes grimly griped gripes groggy groovy groped gropes grouch grouts grunge guavas guffaw guinea
guises gullet gummed gunner gurgle gusher gusset gutted guzzle gypsum gyrate hackle haikus halite
hallow haloed hanged hanker harken harrow hashed hashes haters hatter hauler haunch hawker hearer hearse
heaths heckle heifer heists hellos hemmed herder herein hereof hernia hewing hexing hiatus hippie hoaxed
hoaxes hobnob hogged holler homers homily homing honing hoodie hooper hooter hopper hordes horsey hotbed
hotdog hovels howler hubbub hubcap hubris huffed humbug hummus hurrah hydras hymnal hyping icings
ideate idiocy idlers idylls imbibe imbued imbues impale impels impish impute inborn inbred inched
incise incite indict induct infamy infirm inflow ingest ingots inking inlaid inlays inroad inseam
insets instep instil inters intone intuit inured inures ionize irises irking islets isobar isomer
issuer jabber jailer jalopy jangle jarred jaunts jaunty jerkin jested jetsam jetted jiggle jilted
jinxed jinxes jitter jiving joiner joists joules jousts juiced juicer jurist justly jutted kaftan kazoos
kebabs kelvin kibble kicker kidded kimono kiosks kipper kismet kitsch knaves knells knobby knolls
knotty kosher lackey lactic ladled lagers lambda lamely lanced lancer lancet lander lapdog lapels
lariat larvae larval larynx lasses lassos lateen lathes lauded lawman layman layoff lazing leaded
leaden leaved leaven lecher leered leeway legate legged legume lemurs lepers lesion levees levies
levity libels libido lifers lifter lignin likens lilted limpet limpid lineal lineup lingos lintel
lipids lisped lissom litany litmus livery loader loafed loafer loaned loaner locale logger logins
logjam loiter lolled loners loofah looker loosed looses looter loping louses louver lugger lulled
lumped lunacy lupine luster lustre macaws macros madcap madden madman magnum mailer maimed majors
malady malign malted mambas mangas mangos mantel mantis mantra maraud markup marlin marmot marred
marshy marten masher masque mastic matron matted mauled mauler maxims meager meagre meanly measle
meekly melded melees menial meowed mescal meshed meshes meting metros mettle micron midair miffed
milieu miller millet miming minder minima minion minted minuet miring miscue misers mishit mislay
missal missus misted mister mizzen mobbed mochas moguls mohair molars molded molted moneys monger
mooing moored mopeds moping morass morels morgue morose morphs morrow motifs motley mottle mottos moults
mouser mouthy mucous mugger mulled mullet musing muslin mutely myopia myopic myrtle mythic nabbed
nachos nadirs napalm natter navels navies neaten neighs nether neuter newbie newton nicety nicked
niggle ninjas nipper nipple nitric nitwit nobler nodule noggin nonces nooses notary notate nougat
nought nuclei nudist nudity numbed nuzzle nylons nymphs oafish oblate oboist occult ocelot octane ocular
odious oilcan oilers oinked oldies omelet onrush onside opiate ordain oriole ornery ossify ousted
ouster outbid outdid outfox outgun owlish oxbows oxides pacers pacify packer padres paella pagans
pagers paging pagoda paling pallid pallor panini panned papacy papery pariah paring parkas parlay
parley parsed parser parses parson parted passer pastas pathos patina pauper pawing pawned payday
payees payoff payout peachy pealed pecans pectin pedant peddle peeler peeved pelted penned penury
peptic perked peruse pestle petrel phials phlegm phoney photon physio piazza picker pidgin piffle
pigpen pigsty pilfer pincer pinged pinion pintos piqued piques piracy pitchy pitted pixies plaice
plaids plaits planar planer platen pliant plinth plover plowed plumbs plying pocked podded polkas
polyps pomade pommel pompom popper poring posers posies posits posses powwow preens preset presto
pricey prided priory prissy privet prongs proton prudes pruner psalms pseudo psyche pucker pueblo
puller pulsar pummel punchy pundit punnet punter pureed purees purist purser purvey pusher putrid
putted putter pyrite quaffs quaked quarks quasar quaver queasy quells quiets quince quinoa quorum rabbis
rabies racism racist racked radian radium raglan ragout ragtag railed rakish ramped ramrod rancor rankle rapier
rapper raptor rarefy raring rasher rashly rasped raster rattan ravels raving razing realty reamer
reaper rebuff recant recaps recast recoup rector recurs recuse redact redden redial redraw reeked
reflux regale reggae rehash reheat rehire reined relaid remand remiss remits renege renter repast
repose repute reruns resale reseal resell resend resize resold retake retest retool retype revamp
revels revile revues revved rewire reword rework ribald ribbed ridged riffle rifled rigger rigour
riling ringed ringer rioter ripper risers risque rivets roadie rococo romped rondos roofed roofer
rosary rotund rouges roving rowers royals rubric ruckus rueful rumbas rumple runoff rupees russet rutted
sabers sables sabres sachet sadism sadist sagely saline sallow salter salves salvos sambas sanded
sander sanely sapped sarong sashay sateen sating satiny satyrs savant savers savior savors savour
sawyer scalar scalds scampi scamps scanty scarab scarfs schema schism scions scoffs sconce scoots
scoped scotch scrimp scruff scurvy seabed sealer seaman seamen seance seared seater secant secede
sedans sedges seduce seemly seethe segues seined seines selfie senile septet septic septum seraph
serifs serums settee setter setups sexton shales shaman shandy shanks shanty shaper shaven shaver
sheath sheikh sheiks shekel sherpa shiest shimmy shined shiner shires shirks shoals shooed shrews
shrift shrike shucks shunts sidled sidles sienna sierra siesta sieved sifter signer signet silage
silica simian simper sinews sinewy singed singes sinker sinner siring sitars sixths skeins skewed
skiffs skimps skimpy skulks slaked slakes slalom slangy slated slater slayer sleaze sleazy slicer
slicks slinks slinky sloops sluice slurps slurry slushy smarmy smelts smiley smites smiths smithy
smocks smugly snaked snazzy sniped sniper snipes snitch snivel snobby snoops snooty snorer snotty
snuffs sodden soiree solute somber sonars sopped sordid sorrel sorter sortie soured sourly spacer
spanks sparer spasms spates spewed spiels spigot spinet splats splays splosh spoofs spooks spoors
sprats sprier spryly spurns spurts squall squish stamen stasis stator staved staves steads steels
steely steeps steins stents stiles stills stilts stints stoats stodgy stoics stoked stoker stokes
stoles stolid stoned stooge stowed strafe strata strews stripy strobe strops stubby stucco stumpy
stupor stylus stymie sublet suborn succor sucker suckle sulked sultry sunder sundry sunned suntan
surety surtax suture svelte swanky swatch swathe swaths swedes swifts swills swoons sylvan synced
synods syrupy tabard tabbed tabled taboos tailed taints tallow tamale tamely tamped tangos tanner tannin
taping tapirs tapper tarmac tarots tarpon tarred tartar tartly tasers tasked taster tatter tattle
tauten tautly tawdry teabag teasel techno tedium teeing teemed teeter teethe tenets tenner tenons
tensor tercet termed terser tetchy thanes themed thence theses thieve thongs thrall thresh throes thrums tiaras
ticker tidbit tidily tiered tildes tiller timbre tinged tinges tinned tipper tipple tithed tithes
titter toasty tolled tomboy tomcat toners tonnes tooted toothy topper torpid torpor torque torrid
torsos tortes totems toting totter toupee tousle touted toying tracer trashy trawls triads triage
trills trivet trivia troika tropes troves truism trumps trysts tubers tubing tucker tufted tugger tumors
turbid turbot tureen turgid turner twangs twangy tweedy tweeze twiggy twills twined twines udders
ulcers umlaut unbend unbolt unclog uncoil uncool uncork uncurl undead undies undoes unease unhand
unholy unhook unisex unlace unmade unpins unseal unseat unsent unsold untrod unworn upends upland
uppity uptown upturn urbane ursine usurps utopia vagary valets valise valour vassal veered vegans
veggie vellum verged verily verity vernal versed vertex vesper vestal vestry vetoed vetoes vetted
vexing vicars vigils vilest vilify vinyls virile visage vitals vivify vixens vocals vodkas vogues
vomits voodoo votive waders wafted waived waives wakens wallop wangle wanton wapiti warder warily
warmup wasabi waster wattle waylay weaned wedded weeder weevil weirdo welled welter wended wetted whacks whaler
wharfs whelks whelps whence whiffs whilst whinny whiten whiter whoops whoosh whorls widget wifely
wigwam wilful willed winded winder winery winnow woofer wooing woolen wowing wracks wraith wreaks wrests
wright yapped yeasty yeoman yippee yodels yokels yoking yowled yuppie zanies zealot zephyr zeroed
zinged zinger zinnia zircon zither zodiac zygote
