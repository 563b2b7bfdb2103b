# Reviews

## 2027-01-09, a second look, at 44d3cd9

This looked where the review below didn't, and again found no wrong figure. There are three more bugs, each seen in the built page in Chromium, with touch and high contrast emulated. No code has changed since that review, so its three are still open. "The four fields" are those of TICKET.md, with its other settings.

### Bugs, worst first

**1. Scrolling on a phone changes the farm, if the finger comes down on a slider.**

- Input: on a 390 × 800 touch screen with the four fields, put a finger on the rain slider's track, 300 px from the screen's left, and swipe straight up.
- Right answer: the page scrolls, and the rain is still 600 mm. The family only meant to get to the results, which lie below both sliders.
- What it did: it scrolled, and also saved the rain as **870 mm**. The order went from 75 ha of Drover to 75 ha of Redshank. That outlasts a reload, with no message or Undo. The same swipe on the other slider moves the example farm's sowing from Oct 15 to Nov 9. A bare slider does this in Chromium too, so it isn't peculiar to this page. A swipe on the map's ground changes nothing.

**2. Text typed for a linked farm can be saved into the family's own.** This takes an unusual route.

- Input: with Home saved at 20 ha, open a link whose first field also has 20 ha. Press "Back to mine", and then the browser's Back, to see the link again. Type 300 in Hectares, without Enter. Go Forward with the focus still in the box, and click "Sowing plan".
- Right answer: the family's Home is still 20 ha. The 300 was typed under "Your own hasn't been changed", and README.md keeps changes to a linked farm in the address.
- What it did: the 300 stayed in the box, and the family's own Home was saved as **300 ha**. The field's name and the grain price cross over in the same way. It happened only where both farms had the same value in that box, as they do for a price that neither has changed.

**3. With a high-contrast theme, the chosen soil has no name, and the published chart has no years.** This one is only about looks.

- Input: the example farm with forced colors on, light or dark, and "Why averages mislead" open.
- Right answer: the chosen soil reads "Loam", and the chart has the dots, bars and shading that its key describes.
- What it did: only the three soils that aren't chosen have names. Every year's dot, bar and shading is invisible, so nothing in the chart shows which years a wheat missed. In the light theme, the map's other 34 sites are invisible too.

### For the owner to decide

- **Two fields can have names that look the same.** Beside "Long Acre", the page accepts that name with two spaces, a no-break space, or a zero-width space at its end. With two spaces, and the fields on sand and clay, the plan has two rows that read "Long Acre", one with Drover and one with Marlpit. README.md's rule speaks only of capitals. Should spacing be ignored too?
- **A tap doesn't show a year's harvest and rain.** A bar in "Why averages mislead" has a tip for a mouse and the keyboard, but a tap shows nothing, and those figures are written nowhere else. Should it answer a tap, as the map's sites do?

### What was tried

- **Figures.** 300 random farms, each sent from a second tab to a page that stayed open, were compared with a new model written from README.md. That covered 600 finalists' cards, 400 head-to-head lines, 7,320 dots in the year charts, 3,580 rows of trials read by scrolling, sorting by each column, the verdict's footnotes, the map's slices and tips, and the published chart. None differed.
- **Links.** Names with `&`, `#`, `%`, quotes, emoji or Hebrew come back the same from a copied link. Also tried: extra parameters, odd heights, "Große" beside "GROSSE", and 330 quick slider steps on a linked farm.
- **Using it.** Where the keyboard's focus goes after a dialog or a removal, and whether the finalists' tray hides it. Returning to a cached page after another tab has saved, typing while another tab saves, double taps on a finalist's cross, taps outside a dialog, and the phone's "Sort by".
- **Looks.** Dark mode, a 320 px phone, dialogs on a phone held sideways, and large text. With text at 150% on a 390 px phone, Ranking and Finalists scroll sideways by about 40 px.

The issue left out the check of what README.md calls proved.

## 2027-01-09, at c356010

No wrong figure was found. There are three bugs in how the page is used or drawn, each seen in the built page in Chromium. "The four fields" are those of TICKET.md, with its other settings.

### Bugs, worst first

**1. A click or a tap on the farm's own marker changes the field's soil.**

- Input: on the example farm (loam, 600 mm), click the middle of the black house on the map.
- Right answer: the field is still loam. The house stands for where the field already is, and README.md lets only the ground move it. The owner has already called it a fault when a click on a site moved the farm.
- What it did: it saved Home as **sand**, with no question or message, and "Goldspur leads" became "Drover leads". That outlasts a reload, and there's no Undo. Each click goes one soil lighter, until sand. With the four fields and Brook chosen, one click makes Brook clay loam, and the order goes from 75 ha of Drover and 40 of Marlpit to 25 of Drover and 90 of Fieldfare. It happened at all five rains tried, from 500 to 900 mm, by mouse at 1280 px and by finger at 390 and 820 px.

**2. Choosing the current wheat by keyboard loses the finalists that it passes on the way.**

- Input: on the example farm, press "Compare the leaders", which picks Goldspur, Fieldfare and Drover. Focus "The wheat you grow now" without opening its list, and press Down nine times, from Bellwether to Marlpit.
- Right answer: Marlpit is the wheat, and all three finalists remain, as when it's picked from the open list. README.md says that changing the current wheat keeps the other finalists.
- What it did: it showed "No finalists yet", and saved the empty list. Typing "dunnock" there instead loses Drover. Nothing says that a finalist has gone, and the Finalists tab needn't be open.

**3. The plan breaks a field's name in the middle of a word.** This one is only about looks.

- Input: the four fields, with Sowing plan open in a window 1200 px wide.
- Right answer: "Church" on one line. It's a short name, and the table has room.
- What it did: "Churc" with "h" below it. A name breaks from about 850 to 930 px and from 1190 to 1270 px, and in print styles at 720 px all four do ("Hom/e", "Heat/h"). With a limit of 3, where no row has a line about a leader, none breaks on screen.

### For the owner to decide

- **A row may name its leader and give no difference,** though the ticket asks for one. This is README.md's open question. Take one field of 20 ha on sand, with 650 mm, sown Sep 20, and only wheats proven in a drought. It gets Amberley (+0.31), and the row says that Corncrake leads but that 3 trials are too few to say. The verdict has Corncrake at +0.74, so the family may be giving up a lot.
- **The plan doesn't repeat all of the verdict's warnings,** and the family orders from the plan. On clay loam, with 800 mm, sown Oct 15, it orders Fieldfare with no remark, while that field's verdict says that Redshank and Dunnock beat it head to head. With several fields, only the chosen one's verdict is in sight. Should the row say so?
- **A double tap on a question's button can land on the map behind it.** On a 768 × 1024 touch screen with the four fields, tap "Remove Home", and then "Cancel" twice. The rain is saved as 730 mm. The second tap is on the ground, so no rule is broken, but as in bug 1 nothing says that the farm moved, or offers to move it back.

### What was tried

- **Figures.** 600 random farms of 1 to 8 fields, with random filters and settings, were read back from the page and compared with a new model written from README.md. That covered 2,702 plan rows, 825 lines about a leader, the totals and orders, and one field's ranking, headline, fallback, rivals and newcomer for each farm. None differed.
- **The largest plan,** of eight 500 ha fields with a Broad match, follows the rain slider in about 20 ms, and fits a 360 px phone.
- **Links and saves.** Links that were cut short, hand-edited, of an unknown version, or held huge numbers or markup in a name. Older and unreadable saves, and storage that's full or blocked.
- **Using it.** Odd names and areas, a half-typed entry followed by a click elsewhere, two tabs, Back and Forward with a question open, and double clicks and taps.
- **Proofs.** Four slips were planted in a copy, and the claims of `field`, `choices`, `search` and `plan` were all still proved: keeping a wheat was worth −€1,000, keeping came first in a tie, any two names of one length counted as the same, and changing an area reset the soil. The claims share `search.worth_of`, `place_of`, `is_same_name` and `Field.changed` with the code. All four are right today.
