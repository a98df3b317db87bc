# Reviews

## 2027-01-09, at 039bc87

Three small bugs. No panic, no lost card, and no proved rule broken.

### What was tried

- **The night:** 24,000 nights of random skeletons of 1 to 16 bones, a quarter of them chains of sixteen, measuring the joints, the sinking and the plate's words. Those ran as native code. Fourteen were also opened in the released page in Chromium, and gave the same plates.
- **The table:** 980 random steps in the page, with 49 swaps among the moves, takings off, Undos and Escapes, against a model written from README.md. The enabled buttons, the count of changes and the card of what was sent out always agreed. Also a double click, the focus after Escape, and sixteen bones at 17 window sizes.
- **The rest:** a whole descent with Space pressed all the way, 13 odd or broken links, watching again three times, going back to the old creature, two tabs, a cabinet whose saved text was cut short (the page keeps that text aside, and starts a new cabinet), and one of 500 cards (it opens in 3.5 seconds).
- **Not tried:** a real phone, a screen reader, the sound, or any browser but Chromium.

### Bugs

**1. On a small phone held sideways, the table's five buttons are out of view.**
- Input: in a window of 568 by 320 or 640 by 280, open this link, and press "Watch it go", "Skip to the plate" and "Re-set its bones".

      /?skeleton=spine.neck-ribs.back-pelvis.tailbone-left_arm.left_shoulder-right_arm.right_shoulder-left_forearm.left_elbow-right_forearm.right_elbow-left_hand.left_wrist-left_thigh.left_hip-right_thigh.right_hip-left_shin.left_knee-right_shin.right_knee-left_foot.left_ankle-right_foot.right_ankle-jaw.mouth-right_hand.crown

- Right: all five buttons show. The ticket says "On a phone all five buttons stay in view", and README.md says so too. The first size is the tests' own 320 by 568 phone on its side, and the second is a 360 by 640 one with 80 pixels gone to the browser's bars.
- Seen: the buttons run from about 299 to 341 pixels down. At 568 by 320 they're cut through the middle of their labels. At 640 by 280 none shows, so there's no way in sight to swap, undo, leave or send the creature out. A swipe up does bring them into view. They're also clipped at 667 by 331, and upright at 320 by 454.

**2. A wrong-way creature's plate gives two distances that don't add up.**
- Input: `/?skeleton=left_thigh.neck-ribs.crown`, "Watch it go" and "Skip to the plate".
- Right: it began 30 m from home, so the two distances differ by just 30.0.
- Seen: "Found at sunrise 39.4 m from home" and "Ended 9.3 m farther from home than it began", both beside the picture and in it. They disagreed for 8 of the 21 different *recedens* that turned up.

**3. A joint can come open by more than README.md allows.** It's rare, and a player would hardly see it.
- Input: the night of this skeleton, measured as `widest_gap` in creature.tests does.

      left_foot.crown-left_arm.left_toe-right_foot.left_elbow-left_hand.right_toe-right_thigh.left_fingertip-jaw.right_knee-right_forearm.chin-left_forearm.right_wrist-left_thigh.left_wrist-left_shin.left_knee-right_hand.left_ankle-pelvis.right_fingertip-right_arm.right_hip-ribs.right_elbow-right_shin.left_shoulder-spine.right_ankle

- Right: "the simulated bones stay together as they crawl, to within 5 cm", to which README.md's Limits make no exception.
- Seen: a bone is 6.2 cm from its joint. Three of the 24,000 nights went over 5 cm, looking at every second tick, and all three had sixteen bones.

### For the owner to decide

- **Should a bone swap with one that it carries?** README.md's question is still open. On `left_arm.neck-left_hand.left_elbow`, picking the hand leaves "Swap it" disabled though there's a second bone, and nothing says why.
- **Should a left arm on the right shoulder count as correctly placed?** `spine.neck-ribs.back-left_arm.right_shoulder-right_arm.left_shoulder` is *Homo arans*, with "Correctly placed: 4." The code means it, but everywhere else left and right bones are different bones.
- **Should a reload lose unfinished work without warning?** At the table it goes back to the title, and the changes are gone. README.md says so, and says the same of the stairs, where up to 40 seconds of catching would be lost.

## 2027-01-09, a second review, at 4ba543b

Two more small bugs, both on phones. No panic, no lost card, and no proved rule broken. The code hasn't changed since the review above, so its bugs and questions still stand.

### What was tried

All but the last two items were in the released page, in Chromium, with touch emulated for the phones.

- **Phones:** pinching and swiping at the table, every screen at three sizes, the title at eight more, and swaps of a bone with the longest name at twelve. None of the five buttons moved during a swap.
- **The stairs:** 233 presses in six whole descents, three of them with the phone being turned. Each caught just what the words offered, and each plate had those bones on those joints. Holding Enter on "Catch" caught one bone. Notes were played with the sound on, and none with it off.
- **The plate:** 240 random creatures. Each genus agreed with a model written from README.md, and each species and outcome with the native code's. Six saved pictures were looked at.
- **The cabinet:** the order of 240 cards, another tab adding a card while it's open, leaving the page and coming Back after another tab had added one, and storage that's full or refused (the page says that it couldn't save).
- **The night:** 11,133 different skeletons as native code, for how high they really leave the ground and how deep they sink. Eight sank over 10 cm, as README.md allows.
- **The cameras,** also as native code. README.md's 2% for the stairs on a phone is right.
- **Not tried:** a real phone, a screen reader, listening to the sound, or any browser but Chromium.

### Bugs

**1. A pinch or a swipe on the cloth is taken as a press, and can spend a change.**
- Input: on a touch screen of 390 by 800, put the sixteen-bone creature of the first review's bug 1 on the table. Press "jaw" and "Swap it". Put two fingers on the middle of the cloth, about 80 pixels apart, and spread them to see the bones better. Or, at 568 by 320, swipe up from the middle of the cloth to bring the buttons into view.
- Right: the page zooms or scrolls, the question stays open, and three changes are left. The player hasn't picked a second bone. README.md says that bones can be very small on a phone, so a player has reason to zoom.
- Seen: the page zooms or scrolls, but the jaw is also swapped with a bone that a finger came down on, and two changes are left. That happened in all six pinches and all four swipes. Without "Swap it", all six pinches dropped the jaw and picked another bone. "Undo" does refund the swap, if the player notices it.

**2. On a narrow phone, the title's instructions lie over the skeleton and can't all be read.**
- Input: with a card in the cabinet, open `/` at 360 by 560 or 320 by 568. Or open a friend's link, such as `/?skeleton=left_arm.neck-jaw.crown-left_thigh.left_elbow`, at 320 by 568.
- Right: the words can be read, as they can at 375 by 553, or with no card and no link. "Press Space or tap to stick the nearest bone…" is the page's only statement of how to play.
- Seen: the two buttons take two rows, and the words are above the turf, pale on the pale bones of the crawling skeleton. "stick the" is lost against its skull, and so is "sent" in "Someone has sent you a skeleton". The warning for a broken link, `/?skeleton=zz`, is hidden in the same way at 320 by 568 and 568 by 320.

### For the owner to decide

- **Should the graveyard keep a long creature's skull in view on an upright phone?** README.md gives such a limit only for the stairs. At 390 by 800, the middle of this one's skull is off the screen for 31 of its 45 seconds, so it mostly crawls headless. Over 100 chains of sixteen it's 4% of the time, and over 100 random creatures of sixteen, never.

      /?skeleton=left_hand.neck-right_thigh.left_fingertip-left_shin.right_knee-left_thigh.left_ankle-left_foot.left_knee-left_forearm.left_toe-right_foot.left_wrist-right_shin.right_toe-spine.right_ankle-ribs.tailbone-right_forearm.left_shoulder-left_arm.right_wrist-pelvis.left_elbow-right_hand.right_hip-jaw.right_fingertip-right_arm.chin

- **Should the plate's labels tell left from right?** The picture for `left_thigh.neck-right_thigh.mouth` says "built on the left thigh" and "Pushed off chiefly with the right thigh", but labels both "Femur, kicks", so a reader can't tell which is which.
- **Should a rattle count as being in the air?** Any gap at all counts. `right_foot.neck-left_foot.right_toe-right_forearm.left_toe` is a "Bounding" *saltans* with 32% of its journey in the air. But after its first second it's never more than 4 cm off the ground, and its skull is down for 59% of the night. That follows README.md's table, and it's rare: 3 of 2,112 *saltans* were over 2 cm up for under 3% of the time.
