# Wheat for Fields Like Ours

A seed variety finder. It ranks wheats from only the trials that resemble your farm, and compares each with the one that you grow now, where the two grew side by side. The 18 varieties, 40 sites and 12 years of results are all made up.

It's a web page with no server, written in Stet. Stet's pages are experimental, and this one has been tried only in Chromium.

    stet run --watch    # serves it at http://127.0.0.1:8080
    stet test
    stet prove

## Using it

1. Give your soil, usual rainfall, sowing time and current wheat. The map shows which trials count, and the card beside it has the short answer.
2. In **Ranking**, filter by disease resistance, height and ripening. Click a name to see every trial behind its figures.
3. Check up to three **Finalists**, and compare them by average gain, wins and losses, and the driest years. They also meet each other head to head.
4. **Why averages mislead** sets the usual published table against your ranking.

Your choices are saved in the browser. A copied link shows them to someone else, without replacing that person's own.

## The rules

From the brief:

- A yield difference uses only trials where both varieties grew at the same site in the same year.
- Wins, ties and losses add up to the number of shared trials.
- Varieties with too few shared trials are listed without a rank.

Where the brief was silent:

- **Too few** is fewer than 5. Such a variety's figures are still shown, with a warning.
- **A tie** is a gap of up to 0.10 t/ha. The page suggests a change only for an average gain above that.
- **Ranks** go by average gain, to the nearest 0.01 t/ha, among the varieties that pass the filters. Equal gains share a rank. There's no test of statistical significance.
- **A similar trial** has your soil, a usual rainfall within 125 mm of yours, and a sowing date within 15 days. A close match allows 75 mm and 10 days. A broad one allows 175 mm, 20 days and the next soil. A site is matched by its usual rain, so that its droughts still count.
- **The driest years** are the three with the least rain across all the sites, compared with what's usual there. They're the same for every variety, and a figure for them takes 3 shared trials.
- **"Best"** on a finalist's card is among the finalists that have enough trials. For wins and losses, it goes by the share of trials won.
- **Published averages** are shown, but one is never subtracted from another.

## What's proved

These hold for any trial results, and not just the made-up ones. They're about the functions that work out the figures, whenever those return.

- The two yields in every difference come from one trial, and the archive has only one trial for a site and year (`comparison.stet`, `trials.stet`).
- Wins, ties and losses add up to the number of trials that grew both varieties. The total gain is the sum over just those trials, and the average is that total's, rounded to the nearest 0.01 t/ha.
- Adding a trial that lacks either variety changes no total or count, however good its harvest. Swapping the two varieties turns wins into losses and the total gain into an equal loss.
- The ranking uses just the trials that match the farm. How a year turned out has no say in that, and a looser match never loses a trial (`farm.stet`, `report.stet`).
- Each variety that passes the filters is listed, apart from the current one, and no other is. It has no rank just when it shared fewer than 5 trials. Ranked varieties come first, and none is above one that gained more (`needs.stet`, `ranking.stet`).
- A change is only suggested to a variety that's ranked first and gains more than a tie (`verdict.stet`).
- No year that's left out of the driest had less rain than one that's in them (`seasons.stet`). Working out each year's rain is only tested.
- There are at most three finalists, all different, and none is the current variety (`choices.stet`).

## What's only tested

That's the rank numbers, the dry-year figures, the "Best" marks, the published table, the made-up data, saving and links, and all that the page draws.

`model.tests` compares the ranking on the page with a separate, plain model, for 24 farms. Other page tests read back the verdict, the map, the charts and the finalists, check eight screen widths, and use the page at random.

## The code

The rules are the plain modules in site/src/, and `report.stet` puts them together. `finder.stet` has the state, and site/src/views/ has each view with its styles and tests.

It uses Stet's look, data_table, tabs, dialog, tooltips, toasts and icons. The published chart is drawn by hand and not as a data_table, since its rows have to stay in place to meet its lines. range_slider was left because each slider here has one value.
