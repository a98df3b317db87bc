# Some Assembly Required

A skeleton has fallen down the crypt stairs, and its skull is rolling after the pieces. Catch the bones on whichever joint is glowing, and then watch what you've made try to get home before dawn.

It's a web page written in Stet. Stet's pages are experimental, and this one has only been tried in Chromium.

## Playing

1. **The stairs.** Press Space, click or tap to attach the nearest bone to the glowing joint. A dotted line shows which bone that is, and a small ring shows where the glow goes next. "That’ll do" leaves the stairs early.
2. **The graveyard.** The creature has 45 seconds to cross 30 meters and five gravestones, with no help from you. You can hurry the night or skip it, and it ends the same way.
3. **The plate.** The creature is drawn, labeled and named. Save the picture, or copy a link that lets a friend watch it. The cabinet keeps each creature in your browser.

M turns the sound off and on.

A jaw chatters, a spine writhes, a ribcage heaves and a pelvis shimmies. Thighs kick, shins stamp and feet tap. Upper arms windmill, forearms row and hands claw. If you keep getting stuck, try an upper arm on the skull, with something long on the end of it.

## The rules, and how each is checked

**Each bone is attached at most once, and the skeleton is always one branching piece.**
- Proved, for every skeleton, including one from a link: no bone appears twice, no joint holds two bones, and each bone hangs from the skull or from a bone that was attached before it.
- Only tested: the simulated bones stay together as they crawl, to within 5 cm.

**A press attaches the nearest bone to the glowing joint.**
- Proved: there's always a free joint, and the glow is on one. A press adds the nearest loose bone at that joint, or changes nothing if none is within reach. Time passing attaches nothing.
- Only tested: listing the loose bones, measuring how far off they are, and that the glow visits every free joint.

**Each bone brings its own motion, wherever it ends up.** This is only tested.

**Travel comes only from bones pushing on the ground.**
- Proved: in each tick, the creature's horizontal speed changes by exactly the impulse of its contacts over its mass, and its center moves at that speed.
- Only tested: finding those contacts and their impulses, and keeping the bones balanced about that center. A creature that thrashes in the air falls straight down, its speed changes only while a bone touches the ground, and a bare skull goes nowhere.

**The plate names the creature from its structure and the way it moved.** The genus comes from the bone that carries the most others, and the number of limbs. The species comes from what was measured on the way: distance, somersaults, head spins, time in the air and time on its face.
- Proved: a creature is never named for somersaulting, spinning its head, bounding, plowing or retreating unless the measurements show some.
- Only tested: the measuring, the choice among gaits, the genus and the plate's sentences.

It's also proved that the night never runs past dawn, and that a creature's fate is final. The controls, gauges, links and cabinet are only tested. Tests read just a few pixels of the drawings, and nothing checks how the sounds sound.

## What the brief left open

- A bone can be caught from 2.6 m away. One that's left behind is lost, and a skull with no bones still gets its night and its plate.
- The rule about travel is for the graveyard. On the stairs everything is falling, at a set pace.
- Bones grip better when they shove away from home than when they slide toward it, like a snake's scales. That's why most creatures head the right way. The friction only ever resists.
- Muscles have limited strength, so a bone that's pinned can miss a beat. They all quicken as dawn nears. Bones pass through each other.
- A creature is home when its center of mass reaches the door.
- The game waits while its tab is hidden, and takes no presses while a scene fades in.
- A friend's creature goes in your cabinet too, once you've seen its plate.

## The code

    stet run --watch                  # serves the page, and needs Node 22.15 or later
    stet prove --thorough
    stet test --thorough --scripts    # the page tests need Chromium
    stet release                      # writes site/dist, to serve at the top of a site

| In site/src | Files |
|-|-|
| Assembly | bones, skeleton, motions, pose, recipe |
| The stairs | staircase, descent |
| Physics | part, hinge, contact, graveyard, creature, night |
| The plate's content | field_notes, taxonomy, report, portrait, collection |
| State and views | game, sound, app, stage, title, gauges, plate_screen, cabinet |
| Drawing | camera, and all of art/ |

The page uses Stet's look, icons, dialog, toasts and shortcuts. It leaves out extra/data_table, since the cabinet is a gallery of pictures in one fixed order, and tooltips, since every button but the loudspeaker has words on it.
