# Wheat for Fields Like Ours

This page helps a farming family choose which wheat to sow. Published averages mislead when one wheat was only tried in good years. So the page uses just the trials that resemble your fields, and compares each variety with the one that you grow now, where the two grew side by side. The 18 varieties, 40 sites and 12 years of results are all made up.

It's written in Stet, and has no server. Run these from the project's top.

    stet run --watch    # serves the page at http://127.0.0.1:8080
    stet test           # runs the tests, some of them in Chromium
    stet prove          # proves the claims

## From the fields to the seed order

The page opens on an example farm, with 600 mm of rain, Bellwether as its wheat and a Similar match. Leave those as they are.

1. **Describe the fields.** The first is already there: Home, 20 hectares of loam, sown Oct 15. Press "Add a field" for each of the other three in the table below, and give its name, hectares, soil and sowing time.
2. **Read a field's verdict.** Press "Home". The map shows that it resembles 32 of 480 trials, and the card beside it says "Goldspur leads", by +0.54 t/ha. Too few of Goldspur's trials were in dry years to judge it there, so the card names Fieldfare, at +0.43, as the fallback.
3. **Compare the finalists.** Open Finalists, and press "Compare the leaders". Goldspur has the best average gain, but Drover is the best in the driest years, at +0.53.
4. **Open Sowing plan.** It says "This plan is worth €7,260", and to order **75 ha of Drover** and **40 ha of Marlpit**.

| Field | Hectares | Soil | Sowing time | The plan's wheat | Gain, t/ha | Worth |
|-|-|-|-|-|-|-|
| Home | 20 | Loam | Oct 15 | Drover | +0.28 | €320 |
| Heath | 25 | Sand | Nov 5 | Drover | +0.62 | €2,100 |
| Brook | 40 | Clay | Oct 25 | Marlpit | +0.67 | €3,760 |
| Church | 30 | Loam | Oct 20 | Drover | +0.38 | €1,080 |

Brook is worth 40 ha × (0.67 t/ha × €200 for the grain − €40 for the seed). Home doesn't get Goldspur because the plan buys at most two new wheats. Press "3" under "Most new wheats to buy", and Home and Church both get it, in a plan worth €8,960.

In Ranking, you can filter by disease resistance, height and ripening, check your own finalists, and click a name to see every trial behind its figures. "Why averages mislead" sets the usual published table against your ranking.

## The rules

These three come from the brief, SPEC.md.

- A yield difference uses only trials where both varieties grew at the same site in the same year. So the page never subtracts one published average from another, or one gain from another.
- Wins, ties and losses add up to the number of shared trials.
- Varieties with too few shared trials are listed without a rank. Too few is fewer than 5, and their figures are still shown, with a warning.

### The farm and its fields

- A farm has 1 to 8 fields, each with a name, 1 to 500 whole hectares, a soil and a sowing time. The rain, wheat, match, filters and finalists belong to the whole farm.
- Names are trimmed, have 1 to 24 characters, counted as Unicode code points, and differ whatever their capitals. A typed name is held to a little more than a saved or linked one: "Große" then counts as "GROSSE", and an accent is the same however it was typed.
- A new field comes last, copies the chosen one and becomes chosen. It's named "Field 2" if it's the second, or else takes the next number that's free.
- Removing a field asks first, and the only one can't go. If it's renamed while the question is open, a yes brings a new question.
- Changing or removing a field never alters another, even with two tabs open. A change to a field that another tab has removed is refused with a sentence.
- The map, verdict, ranking and finalists are about the chosen field, and name it when there are several. Its button chooses it, as does its name in the plan. Each tab has its own chosen field, which outlasts a reload and isn't in a link. If that field goes, the first is chosen.

### Trials and ranks

- A similar trial has the field's soil, a usual rainfall within 125 mm of yours, and a sowing date within 15 days. A close match allows 75 mm and 10 days. A broad one allows 175 mm, 20 days and the next soil. A site is matched by its usual rain, so that its droughts still count.
- An average is rounded to 0.01 t/ha, with a half away from zero. A gap of up to 0.10 t/ha is a tie, and so is an average that shows as 0.10.
- Ranks go by average gain, among the varieties that pass the filters. The ranked ones are listed first, from the best down, and then the rest, by their shared trials and the alphabet. There's no test of statistical significance.
- Equal gains share a rank. The variety with more shared trials comes first, and then the alphabet decides. That order holds in the list, for the headline and its warnings, and for "Compare the leaders".
- The driest years are the three with the least rain across all the sites, as a whole percent of what's usual there. Of two equally dry years, the earlier counts. They're the same for every variety.
- A dry-year figure takes 3 shared trials in those years. A wheat is **proven in a drought** if its figure is −0.10 t/ha or better.
- A margin **head to head** is the average gain in the similar trials that grew both wheats, and takes 5 of them.

### The verdict

- The verdict is about yield alone. The first ranked variety is the field's **leader** if it gains more than a tie. If it gains no more than that, staying is advised, but only if the current wheat passes the filters.
- The verdict says how many different years the leader's shared trials cover, and names the year if there's just one.
- A wheat that isn't proven in a drought may lead, with a warning. The verdict then names a **fallback**, if there is one: the first ranked variety that gains more than a tie and is proven. It gives the fallback's gain, count of shared trials and dry-year figure.
- A leader needn't win head to head. But the verdict names each ranked variety that beat it that way by more than a tie, whether or not it's a finalist. They come in the list's order, each with its margin and count of trials.
- When first place is shared, all of that is about the wheat in the headline.
- Under "Stay" and "No gain within your filters", the verdict names a **newcomer**: the first unranked variety that gains more than a tie. It gives that gain and its count of trials, and warns that it may be luck. The verdict also says when three or more varieties are unranked.
- Every figure comes only from similar trials that grew both of the wheats that it compares, and no fallback or newcomer fails the filters.

### The finalists

- There are up to three, and the current wheat can't be one. Each two meet head to head.
- "Best" is among the finalists with 5 shared trials, and for the driest years, 3 dry ones too. It takes two such finalists, and equals share it. For wins and losses it goes by wins less losses, as an exact share of the trials, and so does that column's sort in the ranking.
- A finalist that fails the filters may still be "Best", and its card says that it fails them.
- The page follows each pick in "The wheat you grow now" at once, whether by a key, the mouse or a finger. A finalist that's picked there gets its place back at the next pick, unless another tab has filled the places or changed the wheat. So when the focus leaves the list, only the wheat that it ended on may have lost its place, and the others are in their old order. Going to another window or another farm counts as leaving.

### The sowing plan

- Its settings are a limit of 1, 2 or 3 new wheats, a grain price of €50 to €500 a tonne, an extra seed cost of €0 to €300 a hectare, and whether to use only wheats proven in a drought. They begin as 2, €200, €40 and no. Prices are whole euros.
- A wheat's **worth** on a field is hectares × (gain × grain price − seed cost), to the nearest euro with a half rounded up. The gain is the one shown in that field's ranking.
- A wheat **qualifies** on a field if it has a rank there, gains more than a tie and is worth more than €0. If the settings ask, it must also be proven in a drought there.
- The plan gives each field a qualifying wheat, or keeps the current one, which is worth €0 and isn't counted in the limit. It has the greatest total worth within the limit. Of equals, it has the fewest new wheats, and then, at the first field where they differ, the wheat that's higher in that field's list, with keeping last.
- The wheats to order are listed by the alphabet, and the plan says when any filter is set.
- A new wheat has a warning if it isn't proven in a drought. A field that keeps its wheat says whether nothing has a rank there, nothing qualifies, or the limit is why, and says if that wheat fails the filters.
- If a field gets a wheat other than its leader, new or current, its row names the leader and gives the leader's margin head to head over that wheat. That's in t/ha, and in tonnes, which are the hectares times the t/ha as shown. The leader may yield the same or less, and the row says so. If the two shared fewer than 5 similar trials, the row gives that count and no difference.

### Saves and links

- Your choices are saved in the browser. A copied link shows them to someone else without replacing that person's own, and changes to a linked farm are kept in the address.
- There's no Undo, so "Save it as mine" asks first if the browser holds saved choices that differ from the linked ones. It gives the rain, the wheat and each field that would go. Declining changes nothing, and a yes removes all of those fields. If another tab saves meanwhile, a yes brings a new question about the newer farm. With nothing readable saved, or the same choices, it saves at once.
- A save or a link is checked as it's read, against the rules for fields and finalists and the ranges of rainfall, sowing time, resistance and the plan's settings. If it breaks one, the page refuses it and says so. Any height is accepted, and entries that the page doesn't know are ignored.
- Older saves and links open as one field, "Home", of 20 hectares.

### Typing, touch and layout

- A typed entry counts at Enter, or on leaving its box. A bad one is refused with a sentence, and the last good value stands.
- What's typed for one farm never changes another. When the page turns to another farm, by Back or Forward or by "Save it as mine" in another tab, half-typed text is dropped, and every box shows that farm's own value.
- Scrolling never changes the farm, wherever the finger comes down. A slider is set by a sideways drag, or by a tap when the finger lifts. A touch never sets it if it sets off up or down, or comes down while the page is still moving.
- A click or a tap on the map's bare ground sets the chosen field's soil and the farm's rain. One on a site only shows its tip, and one on the house changes nothing.
- A variety's list of trials closes if it becomes the current wheat, as it can in another tab.
- An ordinary word of up to ten letters in a field's name stays whole, from 360 px and in print. A name may wrap at a space, and a longer word may break.

## Limits

- Stet's pages are experimental, and this one has been tried only in Chromium.
- The plan doesn't repeat a verdict's head-to-head warning.
- Names that differ only in their inner spacing count as different.
- A second tap, after a question has closed, lands on whatever is beneath.
- A year's tip in the published chart takes a mouse or a keyboard.
- The charts aren't made for a high-contrast theme.
- With text at 150% on a phone, Ranking and Finalists can scroll sideways.

## What's proved

The proofs hold for any trial results, and not just the made-up ones. They're about the functions that work out the figures, whenever those return. It isn't proved that they never panic, and no proof says what the page draws, or what a click or a key does.

- **Comparisons keep the brief's rules.** Both yields in a difference come from one trial, and a site has one trial a year. Each shared trial counts once, in the wins, ties and losses and in the average, and each of their years is listed once. A trial that lacks either variety changes nothing, and swapping the two turns wins into losses, and a gain into an equal loss.
- **A field's figures use just the trials that match it.** How a year turned out has no say, and a looser match never loses a trial. Dry-year figures and margins head to head exist just when there are enough trials, and come from just those.
- **The ranking** lists each other variety that passes the filters once, with the rank and in the order given above.
- **The verdict's** headline, leader, fallback and newcomer, and the varieties that beat the leader, are just those that the rules give, with the right figures. It never advises a wheat that fails the filters, or a fallback that did worse than the leader in the driest years. The best in dry years are the ranked varieties with the greatest dry-year gain, if that's more than a tie.
- **The finalists** are at most three, all different, and never the current wheat. A new one is accepted whenever that allows. Adding or dropping one, or changing the wheat, keeps the others in order and the rest of the farm as it was. A wheat that's picked on the way to another leaves no trace, if nothing else changes in between.
- **"Best"** goes to just the finalists that the rule gives it to. For wins and losses, it never overlooks a plainly better record from 5 or more trials: a winning one against a losing one, or one with as large a share of wins and a smaller share of losses. Each two finalists meet once.
- **A farm** always has 1 to 8 fields, and no two have the same name, even as "Brook" and "BROOK". A new field comes last, copies its original, and is accepted whenever that exists and there's room. Changing or removing a field leaves all else alone. It's refused just when the field is gone, the name is taken or the only field would go, and a refusal changes nothing.
- **The plan** gives every field a wheat that qualifies there, with the right figures, or keeps the current one. It stays within the limit, no such plan is worth more, and equals are parted as above. The order has just the wheats that some field gets, each with the hectares of those fields.
- **What a field gives up** is found just when it doesn't get its leader, with the margin and tonnes given above. If it keeps its wheat, that margin is the gain in its verdict.
- **The driest years** are three different years that had trials, or all if there are fewer, and no other year was drier, as a whole percent of the usual rain.
- **The published table** has each variety that was grown, placed by the average of all its plots.

## What's only tested

- All that the page draws and says is only tested, including its warnings, a finalist's place and worst trial, the sorting of columns and the charts. So is that it hands the rules the right choices and driest years.
- So are the plan's total worth and tonnes, its reason for keeping a wheat, and that keeping counts as €0 and comes last.
- So are what each control does to the farm, with one tab open or several, and when a pick in the list of wheats is final. That includes the map, "Compare the leaders", typed entries, saves and links old and new, and which other names count as taken.
- So are the made-up data, and the order of two equally dry years or of two equal varieties in the published table.
- Touch has only been emulated, and a finger that stops the page as it coasts was only tried by hand.
- Whether a name's words stay whole depends on the font. Print is tested from 700 px, about the width of A4.

The tests in site/src/model/ compare the page's ranking, verdict and finalists with a separate, plain model on 26 farms, and its plan on 30. Other page tests follow the example above, check eight screen widths, reach the tips by keyboard, and use the page at random.

## The code

| Where | What's there |
|-|-|
| site/src/ | The rules are plain modules with their claims. `choices.stet` has the farm, `report.stet` puts the rules together for one field, and `plan.stet` does so for all of them. |
| site/src/state/ | `saves.stet` keeps the farm, `edits.stet` changes it, and `same_farm.stet` notices when it's another one. The views read `finder.stet` and `trial_data.stet`. |
| site/src/views/ | Each view has its styles and tests beside it. The tests share `steps.tests`, and a new control belongs in `controls.tests`. |
| site/src/model/ | The plain model is in `plain_*.tests`, and must share no code with the rules. `page.tests` compares it with the page on the farms in `farms.tests`. |

The page uses Stet's look, data_table, tabs, dialog, tooltips, floating, toasts and icons. It leaves these parts where they might seem to fit.

- A clicked site's tip is a floating panel, since a press hides a tooltip, and a popover would make each of the 40 sites a stop for the keyboard.
- The published chart isn't a data_table, since its rows have to stay in place to meet its lines.
- The sliders aren't range_sliders, since each has one value.
- The fields are chosen by buttons and not by tabs, since eight don't fit a row on a phone, and the choice governs the whole page.
