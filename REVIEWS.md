# Reviews

## 2027-01-09, at 82f194d

Two small bugs, both in what the page shows. I found no fault in the weights, the scores, the plate or
the ants' rules. Places are in centimeters from the square's top left corner.

### What I tried

- **The rules, without the page.** 20 mornings of random drops, parasol moves and taking back, with the
  plate, the rings, the total weight, loads and retreats checked throughout, and the untouched scores
  against a separate run. 40 days left alone, and 8 days after 700 slices, heaped and scattered. No rule
  broke, and nothing stalled.
- **The page, in Chromium with its software GPU.** A dialog or midnight in the middle of a drag, keys under
  the guide, a pinch from one point, double clicks, a lost GPU, turning the phone while following, dark
  mode, 150 random steps, and a dozen sizes of window. Not a real phone or GPU.

### Bugs

1. **In fast forward on a sideways phone, the followed scout runs under the panels.**
   - Input: a 568 by 320 touch screen, at 60 frames a second. Choose "Just watch", and at once "Follow a
     scout" and "Fast forward".
   - Right answer: she can be seen. Seeing her is the point of following, and README.md gives "none covers
     the followed scout" for this window, though it says that it's tried at just one moment.
   - What it did: at 07:40, 07:50 and 08:30 she was wholly behind her own caption, in three of ten
     pictures. Run through the page's camera for 50 seconds, a quick scout's middle was behind a panel in
     441 of 1,731 frames, not counting the second after each change of scout. At 320 by 568 it was 44, and
     at normal pace none.
2. **Closing a message brings back an older one that's no longer true.**
   - Input: in a match on morning 1, pause, choose "Slice" and tap (88, 70) three times, which gives "Your
     plate is empty." Within its two seconds, press Z, tap the nest at (38, 68), and close the ring's
     message with its ×.
   - Right answer: no message. README.md says "Only the latest message shows, and taking back clears it."
   - What it did: it showed "Your plate is empty." again, beside "921 mg on the plate".

### For the owner to decide

I saw each of these. They're deliberate, or could be, so I don't count them as bugs.

1. **A slip that's taken back at once still changes the whole match.** Back the strong ants, pause, drop a
   slice at (88, 70), press Z and play on. No ant ever sensed it, but the result says "You used 0 mg" with
   differences of −1,257, +962 and −1,930. README.md says that the dice don't go back, but neither the
   guide nor the result does. So the "Difference" can be luck, and a player can roll again for nothing.
2. **A tap on the title, the plate or a card drops cake.** At 375 by 660, with "Slice" chosen, a tap on the
   words "3,000 mg on the plate" cost 2,079 mg, which landed in the square's corner. None of the square is
   under those panels on a phone. Such a tap also becomes the last drop, so the one before it can't be
   taken back. README.md only says that taps go through the hint and the news.
3. **A double click on a choice in "New game" drops cake in the new match.** At 880 by 500, two clicks on
   "Sun ants", a tenth of a second apart, began the match with 2,725 mg on the plate. By item 1, taking it
   back doesn't make the morning untouched again.
4. **Taps made while the GPU is lost all fall when it comes back.** With "Slice" chosen, three taps while the
   page said that it needs WebGPU seemed to do nothing, and then emptied the plate.
5. **A late "Take back" gives back only part of the drop.** A 2,079 mg slice at (134, 48), taken back after
   40 seconds, put 706 mg on the plate. README.md and the guide say so, but the ticket says that the drop
   goes back on the plate, with no time limit.
6. **Panels still cover things just outside the sideways layout's sizes.** At 533 by 320 they hide the sun
   ants' nest and nearly all of the parasol. At 1,100 by 420 the "New game" button is on the parasol's middle.
7. **In "Just watch", a handful that's refused still changes the game.** On a full square nothing fell, but a
   minute later the scores were 2,486, 2,015 and 1,674, against 2,587, 2,186 and 1,335 without the try.
   README.md called it proved that such a try changes nothing. That's true only of a match.

## 2027-01-09, a second look, at 557b22a

Two more bugs, both in pinching on a touch screen. I found no fault in the rules. The code hasn't changed
since the review above, and I didn't try its findings again.

### What I tried

- **The built site in Chromium, outside the page tests,** with a software GPU and an emulated touch screen,
  and not on a real phone. Pinches on the parasol, the panels and the guide. Held keys, Caps Lock, French
  and Russian keyboards, and keys after the focused button is disabled. A message under the pointer, a
  click outside a dialog, taps at midnight, and windows up to 3,840 by 2,160.
- **Other words in the panels,** which README.md says aren't tested. In 15 sizes of window, at 20 moments of
  long games, with scores of up to 299,907 mg, and with 1,387,046 mg in the square, nothing was cut off.
  Over some 30 days of the game, the page's heap stayed under 7 MB.
- **The rules, without the page.** Mornings 1 to 40 left alone, in which no ant was stuck or worked at a
  piece that had gone. Two days after slices or morsels were heaped on each nest, checked at every tick.
  Each serving in each corner, all of which was taken home in the end.

### Bugs

1. **A pinch on the caption can put every button and score out of reach.**
   - Input: a 375 by 660 touch screen. Back the strong ants and choose "Follow a scout". Put two fingers on
     the caption's first line, and spread them from 80 to 240 pixels apart. Then drag the ground.
   - Right answer: the buttons can still be reached, or a pinch on the ground brings them back. The guide
     says to pinch to look closer, and the ticket wants every button in reach.
   - What it did: the whole page was magnified 1.9 times, and the drag closed the caption. That left no
     button, card, plate or clock on the screen, with the match running. Pinching and dragging the ground
     didn't bring them back, and a double tap dropped 670 mg of cake, with "Take back" out of sight. I got
     out by turning the phone, which showed part of the bar of buttons, and pinching on that.
   - Pinching the guide to read it, and then closing it with Escape, does the same.
2. **A pinch with one finger on a panel moves the parasol, and so changes the match.**
   - Input: the same screen. Back the strong ants and pause. Put one finger on the parasol's middle and a
     second on the left edge of the bar of buttons. Move the first 100 pixels right and 120 down, lift
     both, and play on to midnight.
   - Right answer: the parasol stays, as it does when the second finger is on the ground. README.md says "A
     touch is a pinch from when a second finger lands, anywhere on the page".
   - What it did: the parasol went with the finger, to the middle of the square. The result said "You used
     0 mg", with differences of −587, −222 and −2,345. The parasol also moves if the finger on the bar lands
     first, or if the second is on "New game".

### For the owner to decide

I saw each of these. They're deliberate, or could be, so I don't count them as bugs.

1. **A tap that's meant for the square at midnight can throw the result away.** At 375 by 660, "Next morning"
   appears over the square. I was tapping there as the match ended, and the result showed for under a second
   before morning 2 began. Nothing brings it back.
2. **Close up, a drag to look around can move the parasol instead.** It's then faint, and on a phone it can
   fill nearly all of the picture. Moving it changes the match, and can't be taken back. Such a drag also
   keeps a followed scout, though README.md says that a drag stops following.
3. **A held key repeats.** With "Slice" chosen, one repeat of `D` empties the plate, and `Z` then gives back
   only the second slice, which was 567 mg. A repeat of `P` undoes the pause.
4. **`Z` does nothing on a Russian keyboard,** where that key gives "я". The button still works.
