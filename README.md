# Some Assembly Required

A skeleton has fallen down the crypt stairs, and its skull is rolling after the pieces. Catch the bones on whichever joint is glowing, and then watch what you've made try to get home before dawn.

It's a web page written in Stet. Stet's pages are experimental, and this one has only been tried in Chromium.

## Playing

1. **The stairs.** Press Space, click or tap to attach the nearest bone to the glowing joint. A dotted line shows which bone that is, and a small ring shows where the glow goes next. "That’ll do" leaves the stairs early.
2. **The graveyard.** The creature has 45 seconds to cross 30 meters and five gravestones, with no help from you. You can hurry the night or skip it, and it ends the same way.
3. **The plate.** The creature is drawn, labeled and named. Save the picture, or copy a link that lets a friend watch it. The cabinet keeps each creature in your browser, from the moment that it leaves the stairs.
4. **The bonesetter's table.** "Re-set its bones" gives you three changes. Pick a bone, on the table or by its name, and then pick a glowing joint to move it to, or take it off, or press "Swap it" and pick another bone to trade joints with. All that a bone carries goes with it. Escape lets go, and "Undo" refunds a change. "Send it out" races the new creature against the old one's ghost, and its plate says which did better.

M turns the sound off and on.

The title and the table are laid out for any window of at least 568 by 280 pixels, or at least 320 by 450. In those, the table's five buttons, its count, its words and the whole creature are in view without scrolling. If there's no room for all of the bones' names, they scroll, and keep their size. On the title, the skeleton and the moon keep to the space between the words, and the scene shrinks to fit it.

A jaw chatters, a spine writhes, a ribcage heaves and a pelvis shimmies. Thighs kick, shins stamp and feet tap. Upper arms windmill, forearms row and hands claw. If you keep getting stuck, try an upper arm on the skull, with something long on the end of it.

## Limits

- **A bone always tries its own motion, and the weight of others may hold it back.** On average a bone at the end of a limb makes over nine tenths of its swing, and one that carries others about six tenths. About one random skeleton in eight has a bone that keeps under a tenth of its own beat. Much stronger muscles would pull the joints apart.
- **The stairs don't shrink to fit a phone.** There the middle of the offered bone is off the screen for about 2% of the time, and so is the glow if the skeleton is one long chain. The words at the bottom still name both.
- **A long chain's skull may be off an upright phone's screen in the graveyard,** since the view follows the creature's center.
- **The table leaves room for a creature's whole motion,** so one that's folded up for a moment doesn't fill it. On a phone, a chain of sixteen has bones of only 15 to 40 pixels, and their names are easier to press.
- **A bone may sink into the ground for a moment,** by over 10 cm in about one night in a thousand.
- **A joint may open by over 5 cm for a moment.** That happened to two of 5,000 random creatures of sixteen bones. The widest gap that's known is 7.6 cm, for about a hundredth of a second. It's left so, because a tighter joint would change the nights behind players' cards and links.
- **Any gap at all counts as being in the air,** so a creature that only rattles a few centimeters off the ground can be a *saltans*.
- **The plate's labels don't say left or right,** though its captions do. Both thighs are labeled "Femur".

## The rules, and how each is checked

The proofs are about the game's own figures. The drawing, the saving and the controls are only tested. A *tick* is one step of the night, and there are 180 in a second.

**Each bone is attached at most once, and the skeleton is always one branching piece.**
- Proved, for every skeleton, including one from a link: no bone appears twice, no joint holds two bones, and each bone hangs from the skull, directly or through others. The creature in the graveyard has just those bones, on those joints, all night.
- Only tested: the simulated bones stay together as they crawl, to within 5 cm for nearly every creature. The rare ones that are known to open wider stay within 10 cm at every tick (see Limits).

**The same bones on the same joints are one creature, with one night, one plate, one link and one card.** Left and right bones are different bones.
- Proved: two skeletons with the same bones on the same joints are the same in every respect, so nothing that's worked out from one can tell the order of catching. Adding a card to the cabinet replaces that creature's earlier cards, and drops no other.
- Only tested: telling which cards are that creature's, keeping the cabinet in the browser, reading and writing links, and that the page's night, words, picture and link come from the skeleton alone.

**A press attaches the nearest bone to the glowing joint.**
- Proved: there's always a free joint, and the glow is on one and skips none as it moves. Every bone that isn't attached is on the stairs, once. A press adds the loose bone whose middle is nearest to that joint, if one is within 2.6 m, and otherwise changes nothing. Time passing attaches nothing.
- Only tested: where the loose bones are as they bounce, how soon the glow moves on, that the small ring is on the joint that glows next, and that the joint which glows on the canvas, the bone that's lit and the dotted line between them are what a press joins.

**Each bone brings its own motion, wherever it ends up.**
- Proved: on the stairs, every attached bone starts at its joint and makes its own motion there. In the graveyard, every muscle tries in each tick to turn its bone by that bone's own motion.
- Only tested: what each motion is, how it quickens through the night, the stretching in the graveyard, and how much a muscle achieves. Every bone is measured at every joint, in the air and with nothing hanging from it. On whole crawling skeletons the stretches are exact, but the bends are only judged on average (see Limits).

**Travel comes only from bones pushing on the ground.** The ground feels each bone as a few round knobs.
- Proved: the creature starts with no speed toward home. In each tick, that speed changes by exactly the ground's pushes at its contacts, divided by its mass, and its center moves at that speed. Each contact is a knob of one of its bones that has reached the turf or a gravestone. The ground never pulls, and its grip is limited by how hard the bone presses.
- Proved: the friction only ever resists. No bone ends a tick sliding, at over 0.1 mm a second, the way that the ground's grip pushed it. That holds because each tick looks for such a grip and loosens it.
- Only tested: that every touch is found, that the ground grips at all, the creature's mass, the size of each push, and that the drawn bones are where the simulation has them and balance about that center. A creature that thrashes in the air falls straight down, none goes through a gravestone, and a bare skull goes nowhere.

**The plate names the creature from its structure and the way it moved.** The genus comes from the bone that carries the most others, and the number of limbs. A tie goes to the bone on the neck, and then to the one on the crown. A lone skull is *Calvaria*, and four or more bones that are all in their proper places are *Homo*. Left and right don't matter to that, so a left arm is in its proper place on either shoulder. The species is the first of these that fits:

| Species | The creature |
|-|-|
| *iacens* | ended less than a meter from where it began |
| *recedens* | ended a meter or more farther from home |
| *volvens* | turned 5 somersaults or more, in which most of the skeleton went round the same way, skull and all |
| *vertens* | spun its head 10 times or more |
| *saltans* | spent 30% or more of the time in the air |
| *arans* | had its skull on the ground for 20% or more of it |
| *incedens* | had its skull on the ground for under 3% |
| *repens* | had its skull on the ground for 3% to 19%, however high it was in between |

- Proved: the genus follows that rule, with the limbs and loads rightly counted. The species follows the table, from the figures noted for that night. Of those figures, the distance is how far its center went, and the shares of time count every tick.
- Only tested: the numbers of somersaults and head spins, and so whether a *volvens* or a *vertens* has earned its name. The sum that makes somersaults out of each bone's turns is proved, but not that the plate's number comes from it.
- Also only tested: that a skipped night is played to its end, the Latin and English words, and the plate's sentences. The list of proper places is tested for only some bones. Tests read the words beside the picture, and each label and caption that's drawn in it, with its place.

**A plate's two distances always agree.** The distance from home is rounded up to a tenth of a meter, and how much farther from home a *recedens* ended is that figure less 30.0.
- Only tested, beside the picture and in it, and at every tick of three wrong-way nights.

**The plate credits the bone that pushed.** A bone's balance is all the push that the turf and the gravestones gave it toward home over the night, less all that they gave it away from home. "Pushed off chiefly with" names the bone with the greatest balance, which may be the skull. A tie goes to the name on the plate that's first in the alphabet. The sentence is left out if no balance is above zero, and for a bare skull.
- Proved: each tick changes a bone's balance by just the pushes at its own contacts, and the bone is chosen from those balances by that rule. So it's never one that braked more than it pushed, or one with a smaller balance than another's.
- Only tested: that the balances start at zero, and that the sentence names the bone that was chosen.

**Re-setting never adds a bone. A move or a taking off affects just the picked bone and what it carries, and leaves one branching piece.**
- Proved: the creature on the table never has a bone that it didn't come with. A move puts the picked bone on the chosen joint, and every other bone keeps its joint. Taking off removes just the picked bone and those that hang from it. The result is a skeleton like any other, so it's one piece.
- Proved: the lit bones are the picked one and all that it carries. Except during a swap, the glowing joints are the free ones that aren't on a lit bone, and any bone but the skull can be picked while a change is left. A visit holds three changes at most, and Undo brings back the creature as it was before the latest.
- Only tested: that the canvas and the names show those bones and joints, which one a press lands on, that the whole creature stays in view and clear of the buttons, that "Changes left" goes down by one each time, so that you do get all three, and when each button is disabled.

**A swap costs exactly one change, and only the two bones end up on different joints. Swapping them again gives back the creature as it was.** Two bones swap only if they're on different branches, since one that swapped with a bone that it carries would come away from the skull.
- Proved: each of the two goes to the joint that the other was on, every other bone keeps its joint, and each of the two carries just what it did. That's one change, which lets go of the picked bone and which one Undo takes back. The two are still on different branches, and swapping them again, in either order, gives the very same creature.
- Proved: a swap can be begun just when some bone is on a different branch from the picked one, and any such bone completes it. Meanwhile no joint glows, nothing can be moved or taken off, and picking the skull, a carrier or a carried bone changes nothing. Calling it off spends nothing.
- Only tested: that each pair that's refused really would come apart, that the mouse, a finger and the keys reach those rules, the words, the focus, and that the five buttons stay still and in view in a window of at least 568 by 280 or 320 by 450. The question is in a status region for screen readers, but none has been tried.

**A pinch or a swipe never picks, moves or swaps a bone.** On the cloth, a finger presses only by a tap: it lifts within about 10 pixels of where it came down, isn't interrupted, and has no other finger with it anywhere on the page. The tap goes to what was under the finger when it came down, however long it's held. A pen counts as a finger. The mouse presses as its button goes down, and on the stairs so does a finger as it lands.
- Only tested, with emulated fingers. No real phone or pen has been tried.

**The ghost changes nothing.** A re-set creature has the same night, picture, link and card as if it had been caught on the stairs.
- Proved: a re-set skeleton is the same in every respect as a caught one with those bones on those joints. A new ghost starts just as the old creature did. Each time that it catches up, it comes to the same tick as the new creature, unless it got home first, and then it stays still.
- Only tested: that the ghost goes just where the old creature went, on the canvas and on the map, and that "Watch again" starts it over. So is keeping it out of the new creature's night, picture, link and card, which plates have a ghost, and the sentence that compares the two by their cards' rounded figures.

It's also proved that the night never runs past dawn, and that a creature's fate is final. The proofs don't rule out a panic, and say nothing of a call that ends in one. The gauges, the rest of the cabinet, and that the title's words can be read are only tested. The layout is tested in one typeface, and a wider one leaves less room for the drawings. Tests read just some pixels of the drawings, such as those of the names on the stones, and nothing checks how the sounds sound.

## What the brief left open

- A bone can be caught from 2.6 m away. One that's left behind is lost, and a skull with no bones still gets its night and its plate.
- The rule about travel is for the graveyard. On the stairs everything is falling, at a set pace.
- Bones grip better when they shove away from home than when they slide toward it, like a snake's scales. That's why most creatures head the right way. The friction only ever resists.
- The muscles all quicken as dawn nears. Bones pass through each other.
- A link opens with its bones in any order that they could have been caught in. A copied link, and the plate's description for a screen reader, list them in one fixed order.
- Turns are counted from the start of the night to its end, so a turn backward cancels one forward.
- A creature is home when its center of mass reaches the door.
- The game waits while its tab is hidden, and takes no presses while the stairs, the graveyard, the plate or the table fades in.
- A skeleton that's still on the stairs isn't saved, so a reload there starts over. Nor is one on the table, or a ghost.
- On the table the bones move at two fifths of their pace, so that they can be picked. The skull lies still and upright, unless the creature is much larger when it's held by another bone. Glowing joints are named on the cloth too, if there's room.
- A change or an Undo lets go of the picked bone. "Leave it be" keeps the ghost and the sentence that the plate had.
- During a swap, the picked bone's carriers and the bones that it carries can't be chosen. Their names are disabled, and pressing one on the cloth says why, spends nothing and leaves the question open. "Swap it" is disabled if that leaves no bone to choose, as on a creature that's one chain.
- Pressing "Swap it" again calls the swap off, and keeps the bone picked. Escape, an Undo or picking that bone again calls it off and lets go.
- The ghost stops when the new creature's night ends, wherever it has got to.
- A friend's creature goes in your cabinet too, once you've seen its plate. A card keeps the name and result that it was given until its plate is seen again, so one from an earlier version may change then. That's also when the cards for its other orders of catching become one with it.

## The code

    stet run --watch                  # serves the page, and needs Node 22.15 or later
    stet prove --thorough
    stet test --thorough --scripts    # the page tests need Chromium
    stet release                      # writes site/dist, to serve at the top of a site

| In site/src | Files |
|-|-|
| Assembly | bones, skeleton, motions, pose, recipe |
| The stairs | staircase, descent, luck |
| Physics | part, hinge, contact, graveyard, creature, night |
| The plate's content | field_notes, taxonomy, report, portrait, collection |
| The table and the race | resetting, spread, ghost, comparison |
| State and views | game, sound, app, stage, title, gauges, plate_screen, table_screen, cabinet |
| Drawing | camera, room, and all of art/ |
| Lemmas | proofs/ |

The page uses Stet's look, icons, dialog, toasts, shortcuts and extra/gestures. It leaves out extra/data_table, since the cabinet is a gallery of pictures in one fixed order, and tooltips, since every button but the loudspeaker has words on it. The table leaves out extra/undo, which doesn't say how many steps it holds, and that's the count that the three changes are proved from. It also leaves out extra/tree_view, whose rows would take the creature's room on a phone, extra/zoomable, since all of the creature has to stay in view, and list_keys, since the names are plain buttons that Tab reaches.
