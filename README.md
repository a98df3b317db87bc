# Some Assembly Required

A skeleton has fallen down the crypt stairs, and its skull is rolling after the pieces. Catch the bones on whichever joint is glowing, and then watch what you've made try to get home before dawn.

The game is a web page written in Stet. Stet's pages are experimental, and this one has only been tried in Chromium.

## Starting the game

You need Stet, and Node 22.15 or later. Run this in the project's folder, and open <http://127.0.0.1:8080>.

    stet run --watch

To see a ready-made creature, open <http://127.0.0.1:8080/?skeleton=left_arm.neck>, and press "Watch it go" and then "Skip to the plate". You get *Brachiocercus vertens*, which was found at sunrise 11.2 m from home.

## How to play

1. **Catch bones on the stairs.** Press "Fall down the stairs", and then press Space, click or tap to catch a bone. A dotted line shows which bone you'd get, and a small ring shows where the glow goes next. "That’ll do" leaves the stairs early.
2. **Watch the night.** The creature has 45 seconds to cross 30 meters and five gravestones, with no help from you. You can hurry the night or skip it.
3. **Read its plate.** The creature is drawn, labeled and named. You can save the picture, or copy a link that lets a friend watch it. The cabinet keeps a card for each creature in your browser.
4. **Mend it at the bonesetter's table.** Press "Re-set its bones", and pick a bone on the cloth or by its name. Then pick a glowing joint to move it to, press "Take it off", or press "Swap it" and pick a second bone. To let go of a bone, pick it again or press Escape. "Send it out" races the new creature against the old one's ghost, and its plate says which did better.

M turns the sound off and on. If your creatures keep getting stuck, try an upper arm on the skull, with something long on the end of it.

## The rules that always hold

The proofs are about the game's own figures, and the drawing, the saving and the controls are only tested. The proofs don't rule out a panic, and they say nothing of a call that ends in one. A *tick* is one step of the night, and there are 180 in a second.

### Each bone is attached at most once, and the skeleton is one branching piece

- **Proved:** In every skeleton, even one from a link, no bone appears twice, no joint holds two bones, and each bone hangs from the skull, directly or through others. The creature has just those bones on those joints all night.
- **Only tested:** The simulated bones stay together as they crawl, as closely as [Limits](#limits) says.

### The same bones on the same joints are one creature

It has one night, one plate, one link and one card, whether it was caught in another order or re-set at the table. Left and right bones are different bones.

- **Proved:** Two such skeletons are the same in every respect. Adding a card to the cabinet replaces that creature's earlier cards, and drops no other.
- **Only tested:** The cabinet tells which cards are that creature's, and keeps them in the browser. Links are read and written rightly. The page's night, words, picture and link come from the skeleton alone.

### A press attaches the nearest bone to the glowing joint

- **Proved:** The glow is always on a free joint, and skips none as it moves. Every bone that isn't attached is on the stairs, once. A press adds the loose bone whose middle is nearest to that joint, if one is within 2.6 m, and otherwise changes nothing. Time passing attaches nothing.
- **Only tested:** The loose bones bounce where they should, and the glow moves on in time. The canvas shows the bone and the joint that a press would join, and the joint that glows next.

### Each bone brings its own motion, wherever it ends up

A jaw chatters, a spine writhes, a ribcage heaves and a pelvis shimmies. Thighs kick, shins stamp and feet tap. Upper arms windmill, forearms row and hands claw. They all quicken as dawn nears.

- **Proved:** On the stairs, every attached bone starts at its joint and makes its own motion there. In the graveyard, every muscle tries in each tick to turn its bone by that bone's own motion.
- **Only tested:** Each motion is the right one, and quickens. In the air, a bone that carries nothing makes its whole motion at every joint. On a crawling skeleton the stretches are exact, but the bends are only judged on average.

### In the graveyard, travel comes only from bones pushing on the ground

The ground feels each bone as a few round knobs. Friction only ever resists. It grips a bone better when that shoves away from home than when it slides toward it, like a snake's scales, which is why most creatures head the right way.

- **Proved:** The creature starts with no speed toward home. In each tick that speed changes by exactly the ground's pushes, divided by its mass, and its center moves at that speed. Each push is on a knob that has reached the turf or a gravestone. The ground never pulls, and its grip is limited by how hard the bone presses.
- **Proved:** No bone ends a tick sliding, at over 0.1 mm a second, the way that the grip pushed it. That holds because each tick looks for such a grip and loosens it.
- **Only tested:** Every touch is found, the ground does grip, and the mass and the pushes are the right size. The bones are drawn where the simulation has them, and balance about that center. A creature that thrashes in the air falls straight down, none goes through a gravestone, and a bare skull goes nowhere.

### The night ends at home or at dawn

A creature is home when its center of mass reaches the door.

- **Proved:** The night never runs past dawn, and a creature's fate is final.
- **Only tested:** A night ends the same way whether it's watched, hurried or skipped.

### The plate names the creature from its structure and the way it moved

The genus comes from the number of limbs and the bone that carries the most others. A tie goes to the bone on the neck, and then to the one on the crown. A lone skull is *Calvaria*, and four or more bones that are all in their proper places are *Homo*. A bone's proper place may be on either side, so a left arm can be on the right shoulder.

The species is the first of these that fits. Turns are counted over the whole night, so a turn backward cancels one forward.

| Species | The creature |
|-|-|
| *iacens* | ended less than a meter from where it began |
| *recedens* | ended a meter or more farther from home |
| *volvens* | turned 5 somersaults or more, in which most of the skeleton went round the same way, skull and all |
| *vertens* | spun its head 10 times or more |
| *saltans* | spent 30% or more of the time in the air |
| *arans* | had its skull on the ground for 20% or more of it |
| *incedens* | had its skull on the ground for under 3% |
| *repens* | had its skull on the ground for 3% to 19%, however high it was in between |

- **Proved:** The genus follows that rule, with the limbs and loads rightly counted. The species follows the table, from the figures noted for that night. The distance is how far its center went, and the shares of time count every tick.
- **Only tested:** The somersaults and head spins are rightly counted. The sum that makes somersaults out of each bone's turns is proved, but not that the plate's number comes from it. The proper places, the Latin and English words, and the plate's sentences and labels are right.

### A plate's two distances agree

The distance from home is rounded up to a tenth of a meter. How much farther from home a *recedens* ended is that figure less 30.0.

- **Only tested:** The two agree in the picture, beside it, and at every tick of three wrong-way nights.

### The plate credits the bone that pushed

A bone's balance is all the push that the ground gave it toward home, less all that it gave it away from home. "Pushed off chiefly with" names the bone with the greatest balance, which may be the skull. A tie goes to the name that's first in the alphabet. The sentence is left out for a bare skull, or if no balance is above zero.

- **Proved:** Each tick changes a bone's balance by just the pushes on that bone, and the bone is chosen from the balances by that rule.
- **Only tested:** The balances start at zero, and the sentence names the bone that was chosen.

### Re-setting never adds a bone, and a visit to the table holds three changes

A move, a taking off and a swap each cost one change, and "Undo" refunds it. All that a bone carries goes with it.

- **Proved:** The creature never has a bone that it didn't come with. A move puts the picked bone on the chosen joint, and every other bone keeps its joint. Taking off removes just the picked bone and all that it carries, which are the lit bones.
- **Proved:** Except during a swap, the glowing joints are the free ones that aren't on a lit bone, and any bone but the skull can be picked while a change is left. There are three changes at most, and Undo brings back the creature as it was before the latest. A change or an Undo lets go of the picked bone.
- **Only tested:** The canvas and the names show those bones and joints, and a press lands on the right one. "Changes left" goes down by one each time, so you do get all three. Each button is disabled when it should be.

### A swap trades just two bones' joints, and a second swap undoes it

A bone can't swap with one that it carries or that carries it, since the two would come away from the skull. Those bones' names are disabled, and pressing one on the cloth says why. To call a swap off, let go of the bone, or press "Swap it" again to keep it picked.

- **Proved:** Each of the two goes to the other's joint and carries just what it did, and every other bone keeps its joint. That's one change. The two can be swapped again, in either order, which gives the very same creature.
- **Proved:** A swap can be begun just when some bone is on a different branch from the picked one, so never on a single chain, and any such bone completes it. Meanwhile no joint glows, and nothing can be moved or taken off. A refused bone leaves the creature and the question as they were, and is forgotten when the swap ends. Calling it off spends nothing.
- **Only tested:** Each pair that's refused really would come apart. The mouse, a finger and the keys reach those rules, the words and the focus are right, and no button moves.

### A pinch or a swipe never picks, moves or swaps a bone

On the cloth, a finger or a pen presses only by a tap. A tap lifts within about 10 pixels of where it came down, isn't interrupted, and has no other finger with it anywhere on the page. It goes to what was under it when it came down, however long it's held. The mouse presses as its button goes down, and on the stairs so does a finger as it lands.

- **Only tested:** All of this holds for emulated fingers.

### The ghost changes nothing

The ghost runs the old creature's night again, and stops when the new creature's night ends.

- **Proved:** A new ghost starts just as the old creature did. Each time that it catches up, it comes to the same tick as the new creature, unless it got home first, and then it stays still.
- **Only tested:** The ghost goes just where the old creature went, on the canvas and on the map. It has no part in the new creature's night, picture, link or card. The plate compares the two by their cards' rounded figures.

## The other rules

These rules aren't proved.

- On the stairs everything falls at a set pace. A bone that's left behind is lost, and a skull with no bones still gets its night and its plate.
- Bones pass through each other.
- The game waits while its tab is hidden. It takes no presses while the stairs, the graveyard, the plate or the table fades in.
- A link opens with its bones in any order that they could have been caught in. A copied link, and the plate's description for a screen reader, list them in one fixed order.
- A creature gets its card as it leaves the stairs or the table, and a friend's gets one when you see its plate. A card keeps its name and result until its plate is seen again. Then a card from an earlier version may change, or become one with the cards for its other orders of catching.
- Nothing on the stairs or the table is saved, and nor is a ghost, so a reload loses them.
- On the table the bones move at two fifths of their pace, so that they can be picked. The skull lies still and upright, unless the creature can be drawn much larger when it's held by another bone. Glowing joints are named on the cloth too, if there's room.
- A plate keeps its ghost through "Leave it be" and "Watch again", which starts the race over. A plate that's opened from a card, or by "Back to the old one", has none.
- The title and the table fit any window of at least 568 by 280 pixels, or at least 320 by 450. The table's five buttons, its count, its words and the whole creature are then in view and clear of each other, and the bones' names scroll at their full size if they have to. On the title, the scene shrinks to keep the skeleton and the moon between the words.

## Limits

- **The weight of other bones may hold a bone back.** On average a bone at the end of a limb makes over nine tenths of its swing, and one that carries others about six tenths. About one random skeleton in eight has a bone that keeps under a tenth of its own beat. Much stronger muscles would pull the joints apart.
- **A joint may open by over 5 cm for a moment,** as it did for two of 5,000 random creatures of sixteen bones. The widest known gap is 7.6 cm, and the known cases are tested to stay within 10 cm. A tighter joint would change the nights behind players' cards and links.
- **A bone may sink into the ground for a moment,** by over 10 cm in about one night in a thousand.
- **Any gap at all counts as being in the air,** so a creature that only rattles a few centimeters off the ground can be a *saltans*.
- **The plate's labels don't say left or right,** though its captions do. Both thighs are labeled "Femur".
- **The stairs don't shrink to fit a phone.** There the middle of the offered bone is off the screen for about 2% of the time, and so is the glow if the skeleton is one long chain. The words at the bottom still name both.
- **A long chain's skull may be off an upright phone's screen in the graveyard,** since the view follows the creature's center.
- **The table leaves room for a creature's whole motion,** so one that's folded up for a moment doesn't fill it. On a phone, a chain of sixteen has bones of only 15 to 40 pixels, and their names are easier to press.
- **Some things haven't been checked.** No real phone, pen or screen reader has been tried, and no test hears the sounds. Tests read just some of the drawings' pixels. The layout is tested in one typeface, and a wider one leaves less room for the drawings.

## The code

    stet prove --thorough             # proves the claims
    stet test --thorough --scripts    # runs the tests, some of them in Chromium
    stet release                      # writes site/dist, to serve at the top of a site

| In site/src | Files |
|-|-|
| Assembly | bones, skeleton, motions, pose, recipe |
| The stairs | staircase, descent, luck |
| Physics | part, hinge, contact, graveyard, creature, night |
| The plate's content | field_notes, outcome, taxonomy, report, portrait, collection |
| The table and the race | resetting, spread, ghost, outing, comparison |
| The page's state | game, bonesetter, cabinet, address, table_layout, sound |
| Views | app, stage, title, gauges, plate_screen, cabinet_dialog, table_screen, cloth |
| Drawing | camera, room, mascot, and all of art/ |
| Geometry | vector, bounds |
| Lemmas | proofs/ |

A file's tests are beside it, in a .tests file of the same name. The tests in stairs.tests, crawl.tests, swap.tests and race.tests each play one part of the game in the page. The tests share the skeletons in specimens.tests and the steps in page_helpers.tests.

Every spec function, every model in the tests, and every number that a claim writes out is kept apart from the code that it checks, so that one slip can't change both.
