# Reviews

## 2027-01-09, at eb3a8e4

One bug, and four gaps for the owner to decide. All were seen on the built site, in Chromium.

### The bug: what's left to a spouse who died first skips the couple's children

The page has a couple's children listed under the family member. Adding one under the spouse warns "List the couple's own children under Ida". But they then don't count as the spouse's descendants.

**Input.** Start a ranch with Ida as its first owner. Add her husband Walt, the couple's sons Al and Bo under Ida, and Walt's daughter by an earlier marriage, Sue, under Walt. Walt dies on 1995-01-01. Ida dies on 2000-06-01, and her estate goes to Walt, by branch.

**The right answer** is 1/3 each for Al, Bo and Sue, who are Walt's three children. README.md and the form both say that it passes through him to his descendants, and SPEC.md gives siblings' surviving lines equal portions. If the page can't tell whose children Al and Bo are, it should at least ask.

**What it did.** Sue holds the whole ranch, and Al and Bo nothing. There's no warning, and the notes say "Nothing that's been entered raises a particular question."

It also shows without a stepchild, and then the notes tell the lawyer something false:

- Leave Sue out. Ida leaves 1/2 of the estate to Walt, and the rest to Kit, who's outside the family. Al and Bo should hold 1/4 each, and Kit 1/2. Kit gets the whole ranch, and the notes say "Walt didn't survive Ida, and had no descendant who did."
- In the example, change Amélia's death to 1970-11-06. Manuel's 4/5 should pass through her to their four children. It's unresolved, because "nobody in that line was living", and Frank's sale and Diane's gift stop counting.

### For the owner to decide

1. **Should a spouse's own child share in the spouse's estate?** In the family above, let Walt outlive Ida and die on 2005-01-01. The form offers his estate to Ida's line, which gives Al and Bo 1/2 each and Sue nothing. "Their descendants" gives Sue everything. Neither choice reaches all three, and the notes ask nothing.
2. **Should a will that's slightly too much lose every bequest?** Ida gives 1/4 to Al, and leaves 3/4 of the ranch to Walt. With another gift, of 1/100 to Bo, Walt goes from 3/4 to nothing, and not to the 37/50 that she held. The page does warn of it.
3. **Should a bequest that lapses anyway count toward that limit?** Ida holds 3/4. She leaves 1/2 of the ranch to Walt only if he survives, which he doesn't, and 1/2 of the ranch to Kit. She held enough for Kit, but the form refuses the will, and in a file both bequests lapse, with a warning.
4. **Should the notes ask when someone with no date of birth inherits implausibly early?** Al is born in 1958, and his son Cy has no date. Ida dies in 1960, leaving Cy 1/2 of her estate. Cy takes it, when his father is two, and the notes ask nothing.

### What else was tried, and held

- 817 random ranches of up to 33 people, with ties of date, both kinds of bequest and ten-digit fractions, against a new model written from README.md. All three readings' shares agreed, and each owner's explanation added and multiplied out. The ways to a majority by person matched a search of every subset, in the 814 with at most 11 owners.
- 69 changes of parent through the form, against that model, and Undo after them. Double clicks, dates typed a key at a time, half-filled dates, and Ctrl+Z inside a form.
- Two tabs, going back to a tab that had been left, and killing the browser 0.3 to 7 seconds after a save and just after an Undo. Nothing was lost.
- Opening one file twice, replacing a ranch and undoing that, and files that were empty, cut short, doubled or saved with a byte order mark.
- Names such as `__proto__`, markup, quotes and Arabic, 25 ways of typing an amount, and the years 1000 and 9999 in three far time zones.
- 430 people with 310 owners took under 2 seconds to open or to show a tab. Nothing overflowed at 390 pixels, or was clipped under the print styles. The slowest ranch had 300 gifts, each of "their share", and took about 6 seconds for an edit.
