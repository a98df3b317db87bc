# Reviews

## 2027-01-09, at 039bc87

Three small bugs. No panic, no lost card, and no proved rule broken.

### What was tried

- **The night:** 24,000 nights of random skeletons of 1 to 16 bones, a quarter of them chains of sixteen, measuring the joints, the sinking and the plate's words. Those ran as native code. Fourteen were also opened in the released page in Chromium, and gave the same plates.
- **The table:** 980 random steps in the page, with 49 swaps among the moves, takings off, Undos and Escapes, against a model written from README.md. The enabled buttons, the count of changes and the card of what was sent out always agreed. Also a double click, the focus after Escape, and sixteen bones at 17 window sizes.
- **The rest:** a whole descent with Space pressed all the way, 13 odd or broken links, watching again three times, going back to the old creature, two tabs, a cabinet whose saved text was cut short (the page keeps that text aside, and starts a new cabinet), and one of 500 cards (it opens in 3.5 seconds).
- **Not tried:** a real phone, a screen reader, the sound, or any browser but Chromium.

### Bugs

**1. On a small phone held sideways, the table's five buttons are out of view.**
- Input: in a window of 568 by 320 or 640 by 280, open this link, and press "Watch it go", "Skip to the plate" and "Re-set its bones".

      /?skeleton=spine.neck-ribs.back-pelvis.tailbone-left_arm.left_shoulder-right_arm.right_shoulder-left_forearm.left_elbow-right_forearm.right_elbow-left_hand.left_wrist-left_thigh.left_hip-right_thigh.right_hip-left_shin.left_knee-right_shin.right_knee-left_foot.left_ankle-right_foot.right_ankle-jaw.mouth-right_hand.crown

- Right: all five buttons show. The ticket says "On a phone all five buttons stay in view", and README.md says so too. The first size is the tests' own 320 by 568 phone on its side, and the second is a 360 by 640 one with 80 pixels gone to the browser's bars.
- Seen: the buttons run from about 299 to 341 pixels down. At 568 by 320 they're cut through the middle of their labels. At 640 by 280 none shows, so there's no way in sight to swap, undo, leave or send the creature out. A swipe up does bring them into view. They're also clipped at 667 by 331, and upright at 320 by 454.

**2. A wrong-way creature's plate gives two distances that don't add up.**
- Input: `/?skeleton=left_thigh.neck-ribs.crown`, "Watch it go" and "Skip to the plate".
- Right: it began 30 m from home, so the two distances differ by just 30.0.
- Seen: "Found at sunrise 39.4 m from home" and "Ended 9.3 m farther from home than it began", both beside the picture and in it. They disagreed for 8 of the 21 different *recedens* that turned up.

**3. A joint can come open by more than README.md allows.** It's rare, and a player would hardly see it.
- Input: the night of this skeleton, measured as `widest_gap` in creature.tests does.

      left_foot.crown-left_arm.left_toe-right_foot.left_elbow-left_hand.right_toe-right_thigh.left_fingertip-jaw.right_knee-right_forearm.chin-left_forearm.right_wrist-left_thigh.left_wrist-left_shin.left_knee-right_hand.left_ankle-pelvis.right_fingertip-right_arm.right_hip-ribs.right_elbow-right_shin.left_shoulder-spine.right_ankle

- Right: "the simulated bones stay together as they crawl, to within 5 cm", to which README.md's Limits make no exception.
- Seen: a bone is 6.2 cm from its joint. Three of the 24,000 nights went over 5 cm, looking at every second tick, and all three had sixteen bones.

### For the owner to decide

- **Should a bone swap with one that it carries?** README.md's question is still open. On `left_arm.neck-left_hand.left_elbow`, picking the hand leaves "Swap it" disabled though there's a second bone, and nothing says why.
- **Should a left arm on the right shoulder count as correctly placed?** `spine.neck-ribs.back-left_arm.right_shoulder-right_arm.left_shoulder` is *Homo arans*, with "Correctly placed: 4." The code means it, but everywhere else left and right bones are different bones.
- **Should a reload lose unfinished work without warning?** At the table it goes back to the title, and the changes are gone. README.md says so, and says the same of the stairs, where up to 40 seconds of catching would be lost.
