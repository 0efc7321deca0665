# Reviews

## 2027-01-09, of 49268e5

I played the built page in Chromium, by mouse, keys and an emulated finger.

- I played Pip to monster 10 to three stars each, and compared some 2,500 random moves with a separate model of the gauges, notes, counts, doubts and wishes. The only differences were taps that came faster than a hand could make them, which were dropped.
- I tried double clicks, a held Enter, a drag let go off the arm, two tabs, damaged saves, full and blocked storage, seven monsters with 1,000 notes each, and windows from 320 to 1920 wide.
- I didn't try a real phone, a screen reader or the sound.

No proved rule failed. Bugs 1 and 2 need a damaged save, and 3 and 4 are small.

### Bugs, worst first

**1. Damage to one monster's number can take another's stars.**
- Input: earn three stars with Snorbo (monster 10), and press Start over. Press Pip and then Visitor, confirm Cherry's map for Fizlet (monster 11), and press Pip. In the save, change `[11,{` to `[10,{`, and reload. Both Cherries are ticklish at B2, and calming at B1, C1, A2, C2, B3 and C3.
- Right answer: Snorbo keeps three stars. README.md says that getting two parts "can cost it no stars", and an earlier ticket that damage to one monster's part never costs another anything.
- What it did: the notice shows, and Visitor opens Snorbo with 0 stars and Fizlet's map. That is then saved, so the stars are left only in `ticklish-monster.unread`.

**2. Damage to one visitor hides a later one who was left partway.**
- Input: save `{"visits":[[6,{"best_stars":7}],[7,{"notebook":{"notes":["fC2"]}}]]}` as `ticklish-monster`, reload, and press Visitor.
- Right answer: Todble (monster 7), with its note, as when the 7 stars are 3. README.md says that the button leads to the latest visitor who was left partway, and only otherwise to a new one.
- What it did: it opens Plondle (monster 6), blank. In a played save with the same damage, Fizlet's map was still stored, but couldn't be reached until Plondle had been mapped and finished again.

**3. On a phone 320 wide, the notebook runs off the screen.**
- Input: open a new game at 320 by 640. Bramble, Gran and Plondle are the same, so it isn't just those with five tufts.
- Right answer: the notebook fits, as the rest of the page does at that width.
- What it did: the page is 340 wide. The advice, Doubts, the map's H column, Erase and Check spill past the paper, and the ends of lines are dark on dark. At 344 the page no longer overflows. This is with this machine's fonts.

**4. A double click on Next monster or Start over can open the choice of stroke.**
- Input: at 1366 by 768, finish Gran, and double click the middle of Next monster with a mouse. Start over does it too, as does Plondle, and so do windows of 1280 by 800 and 1920 by 1080.
- Right answer: just what one click does, as README.md says.
- What it did: Plondle's map comes up with the "Cherry answers to" list dropped open and focused. Nothing is changed until a choice is made.

### For the owner to decide

README.md allows each of these, but a player loses work by them.

- **Should a damaged name get the notice?** With `"visits"` changed to `"visitz"`, a game of eleven finished monsters opens as a new one, with no notice, and the next move saves over it. `"best_starz"` takes Pip's stars as quietly. So does a number that's changed to an unmet monster's, such as 6 to 60.
- **Should a save that's cut short be rescued?** Without just its last `}`, all eleven are lost. The notice shows and the text is kept, but the page has no way to get it back.
- **Is it all right that two tabs can lose a move?** When I had two paint in the same millisecond, one patch was lost without a word. One player could hardly do that.
