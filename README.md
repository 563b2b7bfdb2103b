# Wheat for Fields Like Ours

A seed variety finder. It ranks wheats from only the trials that resemble your farm, and compares each with the one that you grow now, where the two grew side by side. The 18 varieties, 40 sites and 12 years of results are all made up.

It's a web page with no server, written in Stet. Stet's pages are experimental, and this one has been tried only in Chromium.

    stet run --watch    # serves it at http://127.0.0.1:8080
    stet test
    stet prove

## Using it

1. Give each field's name, area, soil and sowing time, and the farm's usual rainfall and current wheat. The map shows which trials count for the chosen field, and the card beside it has the short answer. A click on the map's ground sets that field's soil and the farm's rain, a click or a tap on a site only shows its tip, and one on the house does nothing.
2. In **Ranking**, filter by disease resistance, height and ripening. Click a name to see every trial behind its figures. That list closes if its variety becomes your wheat, as it can in another tab.
3. Check up to three **Finalists**, and compare them by average gain, wins and losses, and the driest years. They also meet each other head to head.
4. **Sowing plan** takes your prices and a limit on new wheats, and says what to order and what to sow on each field. A field that doesn't get its leader says what it gives up. Click a field's name to choose it.
5. **Why averages mislead** sets the usual published table against your ranking.

Your choices are saved in the browser. A copied link shows them to someone else, without replacing that person's own. Changes to a linked farm are kept in the address.

## The rules

From the brief:

- A yield difference uses only trials where both varieties grew at the same site in the same year.
- Wins, ties and losses add up to the number of shared trials.
- Varieties with too few shared trials are listed without a rank.

From the owner:

- **Equal gains** share a rank. The variety with more shared trials comes first, and then the alphabet decides. That order holds in the list, for the headline and its warnings, and for "Compare the leaders".
- **A wheat that met no drought may lead,** with a warning. The verdict always says how many different years the leader's shared trials cover, and names the year if there's just one.
- **A fallback** is named when the leader has no dry-year figure, or one below −0.10 t/ha. It's the first ranked variety in the list that gains more than a tie and has a dry-year figure of −0.10 or better, if there is one. The verdict gives its gain, its count of shared trials and its dry-year figure.
- **A leader needn't hold its own head to head.** But the verdict names each ranked variety that averaged more than a tie above it, in 5 or more similar trials that grew both. They come in the list's order, each with its margin and count of trials, whether or not they're finalists.
- **A promising newcomer** is named under "Stay" and "No gain within your filters". It's the first unranked variety in the list whose average gain is more than a tie. The verdict gives that gain and its count of trials, and warns that it may be luck. The verdict also says when three or more varieties are unranked.
- **Every figure in the verdict** comes only from similar trials that grew both of the wheats that it compares, and no fallback or newcomer fails the filters.
- **A finalist that fails the filters may still be "Best".** Its card says that it fails them.
- **There's no Undo, so "Save it as mine" asks first** if the browser holds saved choices that differ from the linked ones. It gives the rain, the wheat and each field that would go, and declining changes nothing. With nothing readable saved, or the same choices, it saves at once.
- **A hand-edited link** may have entries that the page doesn't know, and they're ignored.
- **A farm has 1 to 8 fields,** each with a name, 1 to 500 whole hectares, a soil and a sowing time. Names are trimmed, have 1 to 24 characters, and differ whatever their capitals. The rain, wheat, match, filters and finalists belong to the whole farm.
- **A new field** comes last, copies the chosen one under an unused name, and becomes chosen. Removing a field asks first, and the only one can't go. Changing or removing one never alters another, even with two tabs open.
- **The chosen field** is the one that the map, verdict, ranking and finalists are about, and they name it when there are several.
- **The plan's settings** are a limit of 1, 2 or 3 new wheats, a grain price of €50 to €500 a tonne, an extra seed cost of €0 to €300 a hectare, and whether to use only wheats proven in a drought. They begin as 2, €200, €40 and no. Prices are whole euros.
- **A bad entry** is refused with a sentence, and the last good value stands.
- **A wheat's worth** on a field is hectares × (gain × grain price − seed cost), to the nearest euro with a half rounded up. The gain is the one shown in that field's ranking.
- **A wheat qualifies** on a field if it has a rank there, gains more than a tie and is worth more than €0. "Proven in a drought" also takes a dry-year figure there of −0.10 or better.
- **The plan** gives each field a qualifying wheat, or keeps the current one, which is worth €0 and isn't counted in the limit. It has the greatest total worth within the limit. Of equals, it has the fewest new wheats, and then, at the first field where they differ, the wheat that's higher in that field's list, with keeping last.
- **In the plan,** a new wheat has a warning if its dry-year figure is missing or below −0.10. A field that keeps its wheat says whether nothing has a rank there, nothing qualifies, or the limit is why, and says if that wheat fails the filters. The verdict stays about yield alone.
- **A field's leader** is the wheat that its verdict's headline says "leads", if any. Where the plan gives the field another wheat, new or current, its row names the leader. It gives the difference in yield between the two in t/ha, and in tonnes, which are the hectares times the t/ha as shown.
- **A difference between a field's leader and its new wheat** takes 5 shared trials.
- **The plan says when any filter is set.**
- **Scrolling the page never changes the farm,** wherever the finger comes down. Dragging a slider sideways sets it.
- **A click or a tap on the house** on the map changes nothing. The bare ground around it moves the farm.
- **What's typed for one farm never changes another.** When the page turns to another farm, every box shows that farm's own value.
- **On leaving the list of wheats,** only the wheat that it ended on may have lost its place as a finalist, and the others are in their old order.
- **An ordinary word of up to ten letters** in a field's name stays whole, from 360 px and in print. A name may wrap at a space, and a longer word may break.
- **Older saves and links** open as one field, "Home", of 20 hectares, as the example does.

Where both were silent:

- **Too few** is fewer than 5. Such a variety's figures are still shown, with a warning.
- **A tie** is a gap of up to 0.10 t/ha. The page suggests a change only for an average gain above that. An average is rounded first, so one that shows as 0.10 is a tie.
- **Staying** is advised only if the current wheat passes the filters.
- **Ranks** go by average gain, to the nearest 0.01 t/ha with a half rounded away from zero, among the varieties that pass the filters. There's no test of statistical significance.
- **A similar trial** has your soil, a usual rainfall within 125 mm of yours, and a sowing date within 15 days. A close match allows 75 mm and 10 days. A broad one allows 175 mm, 20 days and the next soil. A site is matched by its usual rain, so that its droughts still count.
- **The driest years** are the three with the least rain across all the sites, as a whole percent of what's usual there. Of two equally dry years, the earlier counts. They're the same for every variety, and a figure for them takes 3 shared trials.
- **"Best"** on a finalist's card is among the finalists with 5 shared trials, and for the driest years, 3 dry ones too. It takes two such finalists, and equals share it. For wins and losses, it goes by wins less losses, as an exact share of the trials, and so does that column's sort.
- **Head to head** uses the similar trials that grew both finalists, and takes 5 of them.
- **What a field gives up** is the leader's margin head to head over the wheat that the field gets, as the brief's first rule requires. It's never one gain less another, since those may come from different trials. So the leader may yield the same or less, and the row says so. If the two shared too few similar trials, the row names the leader and gives that count, with no difference.
- **When first place is shared,** the years, the fallback and the head-to-head warning are about the wheat in the headline.
- **If another tab saves** while "Save it as mine" is asking, a yes brings a new question, about the newer farm.
- **Each tab has its own chosen field,** which outlasts a reload and isn't in a link. If that field goes, the first is chosen.
- **A change to a field that another tab has removed** is refused with a sentence. "Save it as mine" removes all the fields that it replaces. If a field is renamed while its removal is being asked about, a yes brings a new question.
- **A new field's name** is "Field 2" if it's the second, or the next number that's free. A name's characters are counted as Unicode code points.
- **A typed entry** counts at Enter, or on leaving its box. It's dropped if the page first turns to another farm, by Back or Forward, or by "Save it as mine" in another tab.
- **A wheat is only passed until the focus leaves its list,** whether it was picked by a key, the mouse or a finger. The page follows each pick at once, and a finalist that was picked gets its place back at the next one, unless another tab has filled the places or changed the wheat. Going to another window or another farm counts as leaving.
- **A tap on a slider** sets it when the finger lifts. A touch never sets it if it comes down while the page is still moving, or if it sets off up or down.
- **The wheats to order** are listed by the alphabet.
- **Published averages** are shown, but one is never subtracted from another.

## Limits

- The plan doesn't repeat a verdict's head-to-head warning.
- Names that differ only in their inner spacing count as different.
- A second tap, after a question has closed, lands on whatever is beneath.
- A year's tip in the published chart takes a mouse or a keyboard.
- The charts aren't made for a high-contrast theme.

## What's proved

These hold for any trial results, and not just the made-up ones. They're about the functions that work out the figures, whenever those return: it isn't proved that they never panic. No proof says what the page draws, or what a click or a key does.

**Comparing two varieties** (`comparison.stet`, `trials.stet`)

- The two yields in every difference come from one trial, and the archive has only one trial for a site and year. Each trial that grew both is listed once, and no other is.
- Wins, ties and losses are counted by the 0.10 t/ha rule, and add up to the number of those trials. The average gain is over just those trials, rounded as above, and the years that they cover are each listed once.
- Adding a trial that lacks either variety changes no total or count, however good its harvest. Swapping the two varieties turns wins into losses, and the total and average gain into an equal loss.

**The ranking and its figures** (`conditions.stet`, `needs.stet`, `ranking.stet`, `report.stet`)

- A field's figures use just the trials that match its soil and sowing time and the farm's rain, within the limits above. How a year turned out has no say in that, and a looser match never loses a trial.
- Each variety that passes the filters is listed once, apart from the current one, and no other is. It has a rank if it shared 5 or more trials, and otherwise none.
- A rank is one more than the number of ranked varieties that gained more. Ranked varieties come first, from the best down, and then the rest. More shared trials break a tie, and then the alphabet.
- The averages, the wins, ties and losses, and the lists of trials are from those same trials, in the ranking and for a finalist alike. A dry-year figure uses only those from the dry years, and there's one if 3 or more were shared, and otherwise none. That the page passes in the right dry years is only tested.

**The verdict** (`verdict.stet`)

- "Nothing fits" is the answer just when no variety is listed, and "too few trials" just when some are but none has a rank.
- Otherwise, if a ranked variety gains more than a tie, the family is told of the first in the list, whose average gain no ranked variety exceeds. If none does, it's told to stay just when its own wheat passes the filters, and else that there's no gain within them.
- The answer never advises a wheat that fails the filters.
- For any leader, those found to beat it head to head are just the ranked varieties that the rule above names, in the list's order. Each margin and count is from the similar trials that grew both.
- A fallback is found just when the rule above calls for one and a variety qualifies, and it's the first that does. It's never the leader. If the leader has a dry-year figure, the fallback's is better, though its average gain may be lower.
- The newcomer is the first unranked variety that gains more than a tie, and is found whenever there is one.
- The figures of a fallback or a newcomer are from the similar trials that it shared with the current wheat, and neither fails the filters.
- The best in dry years are all the ranked varieties with the greatest dry-year gain, of those that have one. There are none unless that gain is more than a tie.

**The finalists** (`choices.stet`, `finalists.stet`)

- There are at most three, all different, and none is the current variety. A new one is accepted whenever that allows.
- Adding or dropping one, or changing the current wheat, keeps the others in their order, and keeps the fields, the rain, the match, the filters and the plan's settings. A finalist that becomes the current wheat is dropped.
- Passing one wheat on the way to another leaves the same choices as picking that one at once, if nothing else changes them in between. That the page tells passing from leaving the list is only tested.
- "Best" goes to just the finalists that the rule above gives it to. For wins and losses, it never passes over a plainly better record from 5 or more trials. A winning record is plainly better than a losing one, and so is one with as large a share of wins and a smaller share of losses.
- Each two finalists meet once, in just the similar trials that grew both. There's a margin just when they shared 5.

**The fields** (`choices.stet`, `field.stet`)

- A farm always has 1 to 8 fields, and no two have the same name, even as "Brook" and "BROOK".
- Changing or removing a field leaves the others, their order and the rest of the choices as they were. It's refused just when the field is gone, its new name is taken, or it's the only one and would be removed. A refusal changes nothing. Which other names count as taken, and what a change does to the field itself, are only tested.
- A new field comes last, with the area, soil and sowing time of the one that it copies. It's accepted whenever that one exists and there's room.

**The sowing plan** (`offers.stet`, `search.stet`, `plan.stet`, `forgone.stet`)

- The wheats that are considered for a field are just those that qualify there. Each one's rank, gain, shared trials, extra tonnes, worth and dry-year figure follow the rules above, from the trials like that field that grew both wheats.
- The plan has every field, in order, and each gets a wheat that qualifies there or keeps the current one. So a new wheat always passes the filters, and its extra grain pays for its seed. A wheat that's kept may fail the filters.
- It never buys more wheats than the limit, and no plan within the limit is worth more. Of equal plans, it has the fewest new wheats, and then the fields' lists decide. That keeping a wheat counts as €0, and comes last in a list, is only tested.
- The wheats to order are just those that some field gets, each with the hectares of those fields.
- If a field's verdict has a leader and the plan gives it another wheat, that leader is the one that it's found to give up. Any other field gives up none.
- The difference is the leader's average gain over the field's wheat, in the trials like that field that grew both, and the tonnes are the hectares times that. There's a difference if they shared 5 or more, and otherwise none. A field that keeps its wheat and has a leader always gets one, and it's the gain in its verdict.

**The years and the published table** (`seasons.stet`, `published.stet`)

- The driest years are three different years that had trials, or all of them if there are fewer. No year that's left out was drier, as a whole percent of the usual rain.
- The published table has just the varieties that were grown, from the highest average down, each with the average of all its plots and the place that this gives it.

## What's checked as the page runs

Choices that come from storage or a link are checked against the rules for fields and finalists and the ranges of rainfall, sowing time, resistance and the plan's settings, and are refused if they break one. Any height is accepted. A typed name is held to a little more than one in a link, since "Große" then counts as "GROSSE", and an accent is the same however it was typed. The page says when it has refused some.

## What's only tested

- That the page hands the rules the family's choices and the driest years, and all that it then draws or says. That includes its warnings, the verdict's lines on who beat the leader, the fallback and the newcomer, whether a finalist is said to fail the filters, the wording of a finalist's place, its worst trial, and sorting by a column.
- Adding up the plan's total worth and tonnes for display, its drought warnings, the reason that it gives for keeping a wheat, the wording of its line about a leader, and its notice of filters.
- That a control changes the right part of the field that it shows, with one tab open or two. Reading typed entries, and opening older saves and links.
- Which comes first of two equally dry years, or of two equal varieties in the published table.
- "Compare the leaders", saving and its question, links, clicks on the map, and several tabs at once.
- That a swipe, or a press on the house, leaves the farm alone, and that half-typed text never reaches another farm. Touch has only been emulated, and a finger that stops the page as it coasts was only tried by hand.
- That the words of a field's name stay whole, which depends on the font. Print is tested from 700 px, about the width of A4.
- The years and yearly harvests in the published chart, and the made-up data.

site/src/model/ compares the page with a separate, plain model, for 26 farms. It reads back the ranking and the verdict, with and without filters, and then three finalists' cards, their head-to-head results and one list of trials. It also gives each farm 1 to 8 fields, and compares the whole plan with one found by trying every way to sow them. Four more farms reach each wording of the line about a leader. Other page tests read back the map and the charts, check eight screen widths, reach the tips by keyboard, click and tap every site, and use the page at random.

## The code

The rules are the plain modules in site/src/, and `report.stet` puts them together for one field, and `plan.stet` for all of them. site/src/state/ has the state, and site/src/views/ has each view with its styles and tests.

It uses Stet's look, data_table, tabs, dialog, tooltips, floating, toasts and icons. A clicked site's tip is a floating panel, since a press hides a tooltip, and a popover would make each of the 40 sites a stop for the keyboard. The published chart is drawn by hand and not as a data_table, since its rows have to stay in place to meet its lines. range_slider was left because each slider here has one value. The fields are chosen by a grid of buttons and not by tabs, since eight don't fit a row on a phone, and the choice governs the whole page and not one panel.
