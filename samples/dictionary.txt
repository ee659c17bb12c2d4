able about above across act action add afraid after afternoon again against age ago agree
air alive all allow almost alone along already also always among amount and angel anger angle
angry animal ankle another answer ant any apple apron area arm army around arrive arrow art
ask asleep attic aunt autumn awake away baby back bacon bad badge bag bake baker ball balloon
banana band bank bare bark barn basket bat bath battle beach bead bean bear beard beast beat
beautiful because become bed bee beetle before begin behind believe bell belong below belt
bench bend berry beside best better between bicycle big bird birthday bite bitter black blade
blame blanket blind block bloom blow blue board boat body boil bone book boot border borrow both
bottle bottom bounce bowl box boy brain brake branch brave bread break breakfast breath brick
bridge bright bring broken broom brother brown brush bubble bucket build bundle burn bus bush
busy butter button buy cabin cable cage cake calendar call calm camel camera camp candle candy
canoe cap captain car card care careful carpet carrot carry cart castle cat catch cattle cause
cave cellar center chain chair chalk chance change chapter charm chase cheap cheat cheek cheer
cheese cherry chest chicken chief child chimney chin chocolate choose church circle circus city
class clean clear clever cliff climb clock close cloth cloud clover clown coast coat coffee coin
cold collar color comb come comet common cook cookie cool copper copy corn corner cotton could
count country cousin cover cow crab crayon cream creek cricket cross crow crowd crown cry cup
curtain curve cushion cut dairy daisy dance danger dare dark daughter dawn day dear decide deep
deer desert desk diamond diary different dinner dinosaur dirt dish distance dive doctor dog doll
dollar dolphin donkey door double down dozen dragon draw drawer dream dress drink drive drop
drum dry duck during dust each eagle ear early earn earth east easy eat edge egg eight elbow
elephant eleven empty end enemy engine enjoy enlist enough enter equal escape even evening
ever every exact example excite explain eye fable face fact fair fall family famous fancy far
farm farmer fast father favor fear feast feather feed feel fellow fence fever few field fifteen
fight figure fill final find fine finger finish fire first fish five flag flame flat float flock
floor flour flower flute fly fog fold follow food foot forest forget fork form forward foster
found fountain four fox frame free fresh friend fringe frog from front frost frozen fruit full
funny fur future gallop game gander garden gate gather gentle ghost giant gift ginger giraffe
girl give glad glass globe glove glow glue goat gold golden good goose grab grade grain grand
grape grass gravel gray great green ground group grow guard guess guest guide guitar habit hair
half hall hammer hand handle hang happen happy harbor hard harvest hat have hawk head health
hear heart heat heavy hedge hello helmet help hen here hero hidden hide high hill history hold
hole holiday hollow home honest honey hook hope horn horse hospital hot hotel hour house how
huge human hundred hungry hunt hurry hurt ice idea imagine important inch insect inside instead
invent invite iron island item jacket jam jar jelly jewel job join joke journey joy judge juice
jump jungle just keep kettle key kick kind king kitchen kite kitten knee knife knight knock
knot know ladder lady lake lamb lame lamp land language lantern large last late later laugh
lawn lazy lead leader leaf learn least leather leave left leg lemon lend length lesson letter
level library lid life lift light like lily limit line lion list listen little live lizard
load loaf lock log lonely long look loop lose loud love low lucky lumber lunch machine magic
magnet mail main make male mammal man manner many map maple marble march market master match
matter meadow meal mean measure meat medal meet melon melt member memory mend message metal
middle might mile milk mind minute mirror mistake mitten model moment money monkey monster
month moon more morning most mother motor mountain mouse mouth move much mud muffin music must
nail name napkin narrow nation nature near neat neck need needle neighbor nest net never new
next nice night nine noble noise noon north nose note nothing notice novel now number nurse nut
oak ocean odd offer office often oil old olive once onion only open orange orchard order other
otter outside oven over owl own pack paddle page pail paint pair palace pale pan panda paper
parade parent park parrot part party pass past path peace peach peanut pear pearl pebble pedal
pen pencil penguin penny people pepper perfect person pet petal piano pick picnic picture pie
piece pig pillow pilot pine pink pirate place plain plan plane planet plant plate play please
plenty plum pocket poem point polite pond pony pool poor porch post pot potato powder power
present pretty price prince print prize problem promise proud puddle pull pumpkin pupil puppy
purple push puzzle quarter queen question quick quiet quilt quite rabbit race radio rail rain
rainbow raise ranch rather raven reach read ready real reason record red remember repeat reply
report rescue rest return reward ribbon rice rich riddle ride right ring ripe river road roast
robin robot rock rocket roll roof room root rope rose rough round row royal rubber rule ruler
run rust sad saddle safe sail sailor salad salt same sand sandwich save say scale scare scarf
school science score scratch scream sea seal search season seat second secret secure seed sell
send sentence serve seven shade shadow shake shape share shark sharp sheep sheet shelf shell
shelter shine ship shirt shoe shop shore short shoulder shout shovel show shower side sign
signal silent silk silly silver simple sing single sister sit six size skate skin skirt sky
sleep slice slide slime slow small smart smell smile smoke smooth snail snake snow soap sock
soft soil soldier solid some song soon sound soup south space spark speak special speed spell
spend spider splash spoon sport spot spring square squirrel stable stage stair stale stamp stand
star start station steal steam steep stem step stick still stone stop store storm story stove
straight strange straw stream street string stripe strong student study sudden sugar summer
sun supper surprise swan sweater sweet swim swing table tail take tale talent talk tall tame
taste teach teacher team tear teeth tell temple ten tender tennis tent test thank that their
there thick thicken thin thing think third thirsty this thorn thought thousand thread three
throat through throw thumb thunder ticket tide tiger time tiny tired toast today together tomato
tomorrow tongue tonight tool tooth top torch touch towel tower town toy trace track trade trail
train travel treasure treat tree trial triangle trick trip trouble truck true trumpet trunk trust
truth tulip tunnel turkey turn turtle twelve twenty twin twist umbrella uncle under unit until
upon upper use usual vacation valley value vase velvet very village vine violin visit voice vote
voyage wagon wait wake walk wall walnut wander want warm wash waste watch water wave weak wear
weather week weigh welcome well west wet whale what wheat wheel when where which while whisper
whistle white whole wide wild willow wind window wing winner winter wire wise wish with wizard
wolf woman wonder wood wool word work world worm worry wrap wrist write wrong yard yarn year
yellow yesterday young zebra zero zipper zoo
