# Reviews

## 2027-01-09, at c356010

No wrong figure was found. There are three bugs in how the page is used or drawn, each seen in the built page in Chromium. "The four fields" are those of TICKET.md, with its other settings.

### Bugs, worst first

**1. A click or a tap on the farm's own marker changes the field's soil.**

- Input: on the example farm (loam, 600 mm), click the middle of the black house on the map.
- Right answer: the field is still loam. The house stands for where the field already is, and README.md lets only the ground move it. The owner has already called it a fault when a click on a site moved the farm.
- What it did: it saved Home as **sand**, with no question or message, and "Goldspur leads" became "Drover leads". That outlasts a reload, and there's no Undo. Each click goes one soil lighter, until sand. With the four fields and Brook chosen, one click makes Brook clay loam, and the order goes from 75 ha of Drover and 40 of Marlpit to 25 of Drover and 90 of Fieldfare. It happened at all five rains tried, from 500 to 900 mm, by mouse at 1280 px and by finger at 390 and 820 px.

**2. Choosing the current wheat by keyboard loses the finalists that it passes on the way.**

- Input: on the example farm, press "Compare the leaders", which picks Goldspur, Fieldfare and Drover. Focus "The wheat you grow now" without opening its list, and press Down nine times, from Bellwether to Marlpit.
- Right answer: Marlpit is the wheat, and all three finalists remain, as when it's picked from the open list. README.md says that changing the current wheat keeps the other finalists.
- What it did: it showed "No finalists yet", and saved the empty list. Typing "dunnock" there instead loses Drover. Nothing says that a finalist has gone, and the Finalists tab needn't be open.

**3. The plan breaks a field's name in the middle of a word.** This one is only about looks.

- Input: the four fields, with Sowing plan open in a window 1200 px wide.
- Right answer: "Church" on one line. It's a short name, and the table has room.
- What it did: "Churc" with "h" below it. A name breaks from about 850 to 930 px and from 1190 to 1270 px, and in print styles at 720 px all four do ("Hom/e", "Heat/h"). With a limit of 3, where no row has a line about a leader, none breaks on screen.

### For the owner to decide

- **A row may name its leader and give no difference,** though the ticket asks for one. This is README.md's open question. Take one field of 20 ha on sand, with 650 mm, sown Sep 20, and only wheats proven in a drought. It gets Amberley (+0.31), and the row says that Corncrake leads but that 3 trials are too few to say. The verdict has Corncrake at +0.74, so the family may be giving up a lot.
- **The plan doesn't repeat all of the verdict's warnings,** and the family orders from the plan. On clay loam, with 800 mm, sown Oct 15, it orders Fieldfare with no remark, while that field's verdict says that Redshank and Dunnock beat it head to head. With several fields, only the chosen one's verdict is in sight. Should the row say so?
- **A double tap on a question's button can land on the map behind it.** On a 768 × 1024 touch screen with the four fields, tap "Remove Home", and then "Cancel" twice. The rain is saved as 730 mm. The second tap is on the ground, so no rule is broken, but as in bug 1 nothing says that the farm moved, or offers to move it back.

### What was tried

- **Figures.** 600 random farms of 1 to 8 fields, with random filters and settings, were read back from the page and compared with a new model written from README.md. That covered 2,702 plan rows, 825 lines about a leader, the totals and orders, and one field's ranking, headline, fallback, rivals and newcomer for each farm. None differed.
- **The largest plan,** of eight 500 ha fields with a Broad match, follows the rain slider in about 20 ms, and fits a 360 px phone.
- **Links and saves.** Links that were cut short, hand-edited, of an unknown version, or held huge numbers or markup in a name. Older and unreadable saves, and storage that's full or blocked.
- **Using it.** Odd names and areas, a half-typed entry followed by a click elsewhere, two tabs, Back and Forward with a question open, and double clicks and taps.
- **Proofs.** Four slips were planted in a copy, and the claims of `field`, `choices`, `search` and `plan` were all still proved: keeping a wheat was worth −€1,000, keeping came first in a tie, any two names of one length counted as the same, and changing an area reset the soil. The claims share `search.worth_of`, `place_of`, `is_same_name` and `Field.changed` with the code. All four are right today.
