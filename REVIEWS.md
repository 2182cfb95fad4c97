# Reviews

Both bugs below have since been fixed, and so have gaps 5 to 7, and gap 1 where there's just one spouse. Gaps 2 to 4 and 8 are still for the owner to decide.

## 2027-01-09, at eb3a8e4

One bug, and four gaps for the owner to decide. All were seen on the built site, in Chromium.

### The bug: what's left to a spouse who died first skips the couple's children

The page has a couple's children listed under the family member. Adding one under the spouse warns "List the couple's own children under Ida". But they then don't count as the spouse's descendants.

**Input.** Start a ranch with Ida as its first owner. Add her husband Walt, the couple's sons Al and Bo under Ida, and Walt's daughter by an earlier marriage, Sue, under Walt. Walt dies on 1995-01-01. Ida dies on 2000-06-01, and her estate goes to Walt, by branch.

**The right answer** is 1/3 each for Al, Bo and Sue, who are Walt's three children. README.md and the form both say that it passes through him to his descendants, and SPEC.md gives siblings' surviving lines equal portions. If the page can't tell whose children Al and Bo are, it should at least ask.

**What it did.** Sue holds the whole ranch, and Al and Bo nothing. There's no warning, and the notes say "Nothing that's been entered raises a particular question."

It also shows without a stepchild, and then the notes tell the lawyer something false:

- Leave Sue out. Ida leaves 1/2 of the estate to Walt, and the rest to Kit, who's outside the family. Al and Bo should hold 1/4 each, and Kit 1/2. Kit gets the whole ranch, and the notes say "Walt didn't survive Ida, and had no descendant who did."
- In the example, change Amélia's death to 1970-11-06. Manuel's 4/5 should pass through her to their four children. It's unresolved, because "nobody in that line was living", and Frank's sale and Diane's gift stop counting.

### For the owner to decide

1. **Should a spouse's own child share in the spouse's estate?** In the family above, let Walt outlive Ida and die on 2005-01-01. The form offers his estate to Ida's line, which gives Al and Bo 1/2 each and Sue nothing. "Their descendants" gives Sue everything. Neither choice reaches all three, and the notes ask nothing.
2. **Should a will that's slightly too much lose every bequest?** Ida gives 1/4 to Al, and leaves 3/4 of the ranch to Walt. With another gift, of 1/100 to Bo, Walt goes from 3/4 to nothing, and not to the 37/50 that she held. The page does warn of it.
3. **Should a bequest that lapses anyway count toward that limit?** Ida holds 3/4. She leaves 1/2 of the ranch to Walt only if he survives, which he doesn't, and 1/2 of the ranch to Kit. She held enough for Kit, but the form refuses the will, and in a file both bequests lapse, with a warning.
4. **Should the notes ask when someone with no date of birth inherits implausibly early?** Al is born in 1958, and his son Cy has no date. Ida dies in 1960, leaving Cy 1/2 of her estate. Cy takes it, when his father is two, and the notes ask nothing.

### What else was tried, and held

- 817 random ranches of up to 33 people, with ties of date, both kinds of bequest and ten-digit fractions, against a new model written from README.md. All three readings' shares agreed, and each owner's explanation added and multiplied out. The ways to a majority by person matched a search of every subset, in the 814 with at most 11 owners.
- 69 changes of parent through the form, against that model, and Undo after them. Double clicks, dates typed a key at a time, half-filled dates, and Ctrl+Z inside a form.
- Two tabs, going back to a tab that had been left, and killing the browser 0.3 to 7 seconds after a save and just after an Undo. Nothing was lost.
- Opening one file twice, replacing a ranch and undoing that, and files that were empty, cut short, doubled or saved with a byte order mark.
- Names such as `__proto__`, markup, quotes and Arabic, 25 ways of typing an amount, and the years 1000 and 9999 in three far time zones.
- 430 people with 310 owners took under 2 seconds to open or to show a tab. Nothing overflowed at 390 pixels, or was clipped under the print styles. The slowest ranch had 300 gifts, each of "their share", and took about 6 seconds for an edit.

## 2027-01-09, a second review, at 051edc3

One new bug, which hides a name and changes no figure. The bug above is still open, and shows in one more way. There are four more gaps for the owner to decide. All were seen on the built site, in Chromium.

### More of the bug above: a spouse who dies first can't leave their estate to the couple's children

This is the worse of the two. The cases above are about what's left *to* a spouse who had died. This one is about the spouse's own estate, while their partner is living.

**Input.** Start a ranch with Ida as its first owner. Add her husband Walt, and the couple's sons Al and Bo under Ida. As the form for a new ranch advises for a couple, record her gift of half the ranch to Walt, on 1960-01-01. Walt dies on 1995-01-01, and his estate goes to "Their descendants", by branch.

**The right answer** is Ida 1/2, and Al and Bo 1/4 each, since they're Walt's sons. SPEC.md leaves a share unresolved only when it lacks an heir.

**What it did.** Walt's 1/2 is unresolved, and the form and the notes for the lawyer say "Walt left no living descendants." The choice that the form starts with, Ida, gives her the whole ranch. No choice of who the estate goes to divides it between the sons, so each would need a bequest that's worked out by hand.

### The new bug: the outline loses the name beside an unresolved share

**Input.** Open the example, unchanged, in a window that's 960 pixels wide, which is half of a common screen. Look at the row above Valley Hullers in "Who holds what".

**The right answer** is a row that names Frank. The outline is there to say who holds what, and his is the share that the family has to ask about.

**What it did.** The row reads "1933–200", "unresolved" and "7/60". There's no name, and the badge covers the end of the year. The name is gone at 900 and 1,000 pixels too, and is 9 pixels wide at 1,024. It's whole at 880 and at 1,100.

It also happens on a phone. In the example, record that Sam and Nina both died on 2024-05-01. At 375 pixels neither row has a name, and at 390 each name is 15 pixels wide. Choosing such a row does show whose it is.

### For the owner to decide

5. **Should the notes ask about an owner who's too old to be living?** Ida dies in 1930, leaving Al, born in 1882, and Bo. Al's death was never entered, though his son's in 1990 was. Al holds 1/2 today, at 145, and his granddaughter nothing. There's no warning, and the notes say "Nothing that's been entered raises a particular question."
6. **Should Majority warn when changing one estate's method would cost a group its majority?** It only weighs changing them all, though Compare and the notes raise each estate by itself. Al and Bo each die with 1/2, by branch, after both of their two children. Al's grandchildren are Eve by one child, and Fay, Gus and Hal by the other. Bo's are Kit by one, and Lee, Max and Ned by the other. Tick Eve, Fay, Lee, Max and Ned, and all three readings say "a majority". Change only Al's estate, and they hold exactly half.
7. **Should Open be stricter, and clearer, about a file that's been mended in a text editor?** README.md sends people there. In the ticket's case 1, a file with `"Basis"` for the bequest's `"basis"` opens without a word, and Walt has 3/40 in place of 1/10. With `"bequest"` for `"bequests"`, he has nothing. And a name that's repeated exactly, or a date such as 1920-1-1, gets only "That isn't a ranch from this page, or it's damaged", though README.md says that Open says what's wrong.
8. **Should As of say when it can't take a date?** Type 06/01/90 and click away, and it shows June 1, 2027. For 06/31/1990 it shows June 3, 2027. The field changes to match, but nothing says why. The forms refuse both dates.

### What else was tried, and held

- 230 random ranches of up to 28 people, each on two days, against a new model. It checked the estates that Compare picks out and their amounts, the table's percentages and arrows, and the picture's shares for that day. It also checked 490 ways to a majority by branch, with their order and warnings, and the notes' questions about methods and unresolved shares.
- About 2,100 random actions on the page, with Undo and Redo from every tab, removals and new ranches. Nothing panicked. The open tab matched a freshly loaded one in all 857 comparisons, and all 190 previews matched History once they were saved.
- Impossible days, two-digit years and deleted parts, typed over a saved date in each form. None was saved.
- Storage that was blocked or full. The page warned, and kept the changes on the screen.
- A half-filled form, while a second tab opened and closed, the first was frozen, and a minute passed. The typing and Undo were kept.
- The example's notes printed to a PDF from dark mode, five other browser languages, and downloads of ranches with dots, slashes, quotes or Cyrillic in their names.
