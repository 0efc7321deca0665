# Reviews

Each tells of the commit that it names. Since then, bugs 2 to 4 of the first and 1 to 3 of the second have been fixed, and the notebook fits large type. The owner has chosen to leave the rest as it is, and README.md gives three of those as limits.

## 2027-01-09, of 49268e5

I played the built page in Chromium, by mouse, keys and an emulated finger.

- I played Pip to monster 10 to three stars each, and compared some 2,500 random moves with a separate model of the gauges, notes, counts, doubts and wishes. The only differences were taps that came faster than a hand could make them, which were dropped.
- I tried double clicks, a held Enter, a drag let go off the arm, two tabs, damaged saves, full and blocked storage, seven monsters with 1,000 notes each, and windows from 320 to 1920 wide.
- I didn't try a real phone, a screen reader or the sound.

No proved rule failed. Bugs 1 and 2 need a damaged save, and 3 and 4 are small.

### Bugs, worst first

**1. Damage to one monster's number can take another's stars.**
- Input: earn three stars with Snorbo (monster 10), and press Start over. Press Pip and then Visitor, confirm Cherry's map for Fizlet (monster 11), and press Pip. In the save, change `[11,{` to `[10,{`, and reload. Both Cherries are ticklish at B2, and calming at B1, C1, A2, C2, B3 and C3.
- Right answer: Snorbo keeps three stars. README.md says that getting two parts "can cost it no stars", and an earlier ticket that damage to one monster's part never costs another anything.
- What it did: the notice shows, and Visitor opens Snorbo with 0 stars and Fizlet's map. That is then saved, so the stars are left only in `ticklish-monster.unread`.

**2. Damage to one visitor hides a later one who was left partway.**
- Input: save `{"visits":[[6,{"best_stars":7}],[7,{"notebook":{"notes":["fC2"]}}]]}` as `ticklish-monster`, reload, and press Visitor.
- Right answer: Todble (monster 7), with its note, as when the 7 stars are 3. README.md says that the button leads to the latest visitor who was left partway, and only otherwise to a new one.
- What it did: it opens Plondle (monster 6), blank. In a played save with the same damage, Fizlet's map was still stored, but couldn't be reached until Plondle had been mapped and finished again.

**3. On a phone 320 wide, the notebook runs off the screen.**
- Input: open a new game at 320 by 640. Bramble, Gran and Plondle are the same, so it isn't just those with five tufts.
- Right answer: the notebook fits, as the rest of the page does at that width.
- What it did: the page is 340 wide. The advice, Doubts, the map's H column, Erase and Check spill past the paper, and the ends of lines are dark on dark. At 344 the page no longer overflows. This is with this machine's fonts.

**4. A double click on Next monster or Start over can open the choice of stroke.**
- Input: at 1366 by 768, finish Gran, and double click the middle of Next monster with a mouse. Start over does it too, as does Plondle, and so do windows of 1280 by 800 and 1920 by 1080.
- Right answer: just what one click does, as README.md says.
- What it did: Plondle's map comes up with the "Cherry answers to" list dropped open and focused. Nothing is changed until a choice is made.

### For the owner to decide

README.md allows each of these, but a player loses work by them.

- **Should a damaged name get the notice?** With `"visits"` changed to `"visitz"`, a game of eleven finished monsters opens as a new one, with no notice, and the next move saves over it. `"best_starz"` takes Pip's stars as quietly. So does a number that's changed to an unmet monster's, such as 6 to 60.
- **Should a save that's cut short be rescued?** Without just its last `}`, all eleven are lost. The notice shows and the text is kept, but the page has no way to get it back.
- **Is it all right that two tabs can lose a move?** When I had two paint in the same millisecond, one patch was lost without a word. One player could hardly do that.

## 2027-01-09, a second review, of 0072284

The code hasn't changed since the review above, so its bugs stand. I played the built page in Chromium, and looked where that one didn't.

- I tried phones held sideways, tablets, scrolling by finger, two fingers, turning the screen in a drag, large type, forced colors, where the keyboard's focus goes, and the sound's measured output.
- For 13 visitors, from 12 to 72057594037927935, I checked 540 maps that each had one mistake, and followed 97 hints to the last wish. Every answer agreed with a separate model.
- I tried Back, a frozen tab, 14 kinds of junk among the notes, a save that's both damaged and out of room, and 600 changes of monster. A drag's step took 11 ms with 5,000 sweeps, 14 ms with 500 finished visitors, and 91 ms with 2,500.
- I didn't try a real phone, a screen reader or another browser. The fingers were emulated.

No proved rule failed. Bugs 1 to 3 were seen with a finger, and 3 and 4 are small.

### Bugs, worst first

**1. On a small phone held sideways, the page gets stuck on the picture.**
- Input: open a new game on a touch screen of 640 by 360, or 568 by 320. Flick up from the speech, 130 pixels in a fifth of a second. The page stops with the picture filling the screen.
- Right answer: another swipe goes on to the tools and the notebook, or back. At 641 and 844 wide, one at the screen's edge does.
- What it did: no swipe scrolls it, either way, in the middle or at the edges. No button is in view, and a reload comes back to the same place. Slow swipes from the top never get past the picture either. Only a hard flick does.

**2. A double tap on Got it paints the map behind How to play.**
- Input: in a new game on a touch screen of 412 by 915, paint Cherry ticklish at C2, D2 and D3, which is right. Take up Calming, scroll to the top, and open How to play. Double tap the middle of Got it, and then press Check.
- Right answer: the help closes and the map is accepted, as after one tap. README.md promises that only of buttons that move the game on, but closing the help shouldn't change a map.
- What it did: D2 became calming, and was saved. The map was refused, which costs a star. Tablets of 768 by 1024 and 820 by 1180 do the same, and at 390 by 844 it paints E1. A mouse's double click does it too, at 390 by 800.

**3. On a phone, a first drag is silent, and its giggles all sound at once later.**
- Input: open a new game on a touch screen of 390 by 800. As the very first touch, drag a feather along the second row and back along the third, as Pip invites. Lift the finger, and tap C2.
- Right answer: that tap gives Cherry's one giggle. A browser may forbid sound during the first touch, but what was missed shouldn't be played later.
- What it did: the drag's four giggles played on top of Cherry's, with a peak of 0.29 where one giggle has 0.09. After a longer drag it was 0.52. With a mouse, each sounds on time.

**4. Start over can leave Erase as the brush for a blank map.**
- Input: with Pip, confirm Mango first. Paint Cherry, take up Erase to mend a slip, and confirm Cherry. Grant both wishes, and press Start over.
- Right answer: Ticklish, as when Mango was confirmed last, and as the test "a blank map starts with the ticklish brush" says.
- What it did: the brush is still Erase, so pressing the map paints nothing.

### For the owner to decide

- **Should notes make way when the save is damaged too?** With a full browser, one bad note of Nib's and 900 good ones of Bramble's, no paint was saved, and it was gone after a reload. The page did say that it couldn't save. README.md says that notes never cost paint, but also that the damaged text is kept, and there wasn't room for both.
- **Should a quick drag try the patches that it passes over?** A drag from A2 to H2 whose pointer was reported only at A2, E2 and H2 made three trials, and never found Cherry's C2 or D2.
- **Should the notebook fit large type?** With the browser's type at 24 pixels, at 1366 by 768, Gran's Plum tab is cut off and Doubts hangs over the paper's edge. It's much like bug 3 of the first review.
