# Shares in the Family Ranch

This page works out who owns what fraction of a family ranch, as preparation for meeting a lawyer. You outline the family and enter its gifts, sales and deaths, and the page follows the shares down in exact fractions. It's arithmetic on what you enter, and not legal advice.

To start it, install Stet and Node 22.15 or later, run `stet run --watch` in this folder, and go to http://127.0.0.1:8080. It opens with an invented family, and has five tabs.

- **Family** draws the shares over time. Choose anyone in the outline to see how they came by theirs.
- **History** lists every event, and lets you change it.
- **Compare** shows the shares as entered, and with every estate divided by each of the two methods.
- **Majority** shows which branches or people together hold more than half.
- **For the lawyer** gathers it all into notes to print, with questions to ask.

**As of** takes every tab to another day, which may be in the future.

## An example

Press **Save** at the end of each form.

1. Press **Start your own**. Name the ranch Dry Creek, and its first owner Ida.
2. Choose Ida in the outline, press **Add a spouse**, and name him Walt.
3. Choose Ida, press **Add a child**, and name him Al. Give her a second child, Bo, and then give Bo a child, Cy.
4. Choose Ida and press **Gift or sale**. On January 1, 1990, she gives Al 1/4 of the whole ranch.
5. Choose Bo, press **Record a death**, and enter January 1, 1995. Do the same for Ida, with June 1, 2000.

The outline now shows that Al holds 5/8 and Cy 3/8. Ida died holding 3/4. Half of that went to Al, and half passed through Bo to Cy.

Press **For the lawyer**. The notes have those shares and their working, and one question: "Did Walt have a claim on Ida’s estate?"

## The rules

The law differs from place to place, and these are the page's own rules. Those in bold are proved, as [a later section](#whats-proved-and-whats-only-tested) explains.

### Shares

- **The shares always total exactly one ranch, counting the living owners' and the unresolved ones once each. Each share, and each group's total, is an exact fraction in its lowest terms.**
- **The first owner starts with the whole ranch, and every event counts once, in order of date. A day's gifts and sales come before its deaths, in the order that they were entered. A day's shares are those at its end.**
- **Nobody's share shrinks except by their own gift, sale or death.**
- An amount can be typed as 1/8, 0.125, 12.5%, 33 1/3%, half or all. **It's more than nothing, and no more than the whole.**

### The family

- Each child is listed under one parent. A person's *ancestors* are that parent, that parent's, and so on. Their *line* is themselves and all their descendants.
- A couple's children are listed under the family member, and a child who's listed under the spouse is a stepchild.
- **An only spouse's line includes the couple's children, apart from any born on or before the spouse's date of birth, or more than 300 days after the spouse's death. One of several spouses has just the children who are listed under them.** The outline, the branches and the other rules about dates go only by whom a child is listed under.
- **Someone with no date of birth counts as born from the day after the latest date of birth among their ancestors, or in time for everything if none has one.** When that stops a gift or a sale, or leaves an estate unresolved, the reason names the ancestor.
- **Someone can be removed just when nothing refers to them, unless they're the first owner.**

### Gifts and sales

- A gift or a sale is a portion of the whole ranch, or of the giver's share at that moment. So half of a share to one child, and then half to another on the same day, gives them 1/2 and 1/4 of it.
- **It's carried out just when both people were alive and the giver held enough. It then moves exactly that amount, and otherwise moves nothing.**

### Deaths and wills

- The *estate* is all that the deceased held after that day's gifts and sales. A will may have any number of bequests, and the *rest* is whatever they leave.
- **An heir has to be born by the day of the death, and to outlive that day.**
- **Each bequest is exactly its portion of the estate or of the whole ranch. Their order changes nobody's part, and nor does writing the same share the other way.**
- **A bequest goes to the person named. If they had died, it passes through them to their descendants, unless it's "only if they survive". One that nobody takes lapses, and joins the rest.**
- **If the bequests come to more than the estate, counting any that would lapse anyway, they all lapse. None is scaled down or paid first.**
- **The rest goes to the deceased's descendants, or to the line of someone who's named for it. A bequest isn't charged against anyone's part of it.** The form starts with "Their descendants", except that for one of several spouses it starts with their partner.
- **A rest that has no heir stays unresolved, and the heirs take all else that the deceased held.** So a childless person's share only reaches their siblings if you name someone, such as their late parent.
- A bequest is shown as it was written. One of the estate that's taken also says how much of the ranch it came to, unless the deceased held it all.

### The two methods

- **An estate's method divides each bequest and the rest separately. Each goes to the first living person on every way down its line, and to nobody else.** It can't pass through a parent who isn't born yet.
- **By branch, siblings' surviving lines receive equal portions in every generation, even if none of the siblings is living.** Lawyers call this strict per stirpes.
- **Equally within a generation, there's one equal portion for each heir of that generation, and one for each member who has died leaving heirs. The portions of the dead are pooled for the next generation.** Lawyers call this per capita at each generation.
- **Compare's two other readings change only each estate's method, and keep all the rules about shares.** It picks out an estate when the method changes anyone's total from it.

### What isn't counted

A form won't save a gift or a sale that can't have happened, or a will that doesn't fit its estate. If a later edit makes a saved one impossible, it's kept and marked as not counted, with a warning above every tab. That includes a bequest of the ranch from someone who held nothing. If only one method makes it impossible, it's named wherever that method's figures are shown.

### Majorities

- **A group has a majority just when it holds more than half of the whole ranch.** An unresolved share sides with nobody.
- **Each listed way to a majority needs every branch or person in it, and counts nobody twice and nobody who has died. There's at least one whenever the living hold more than half.** Those with the fewest members come first.
- The branches are the first owner's children's. Below an only child, they begin where the family forks.
- Beside a majority, the page names each estate whose method, changed alone, would lose it.
- You can tick anyone living who holds a share in any of the three readings, or who would if one estate's method changed.

### Questions for the lawyer

A question changes no figure. The notes ask about these things, in this order.

- **A birth is doubtful just when it's more than 300 days after the listed parent's death.** That's asked about whatever day is shown. The child's explanation warns of it too, and so do the forms for the child, the parent and their deaths.
- A living owner who's 110 or older, by their own date of birth, may have a death that's missing or misdated.
- When something is to go to a spouse's descendants, any child of the partner's who isn't counted may be theirs. With several spouses, the form for that death asks too.
- Each event is asked about if it has any of these:
  - A gift or a sale isn't counted, a bequest lapses, or a rest is unresolved. If the deceased held nothing, only their bequests of the ranch are asked about.
  - A surviving spouse takes nothing from an estate.
  - Someone who would have inherited died on the same day, or was born within 300 days after it.
- Each estate that Compare picks out raises the question of its method.

### Mistakes

**Open's check refuses a ranch just when it has one of these mistakes.** The forms refuse them too.

- A name is missing or repeated, or a year is before 1000.
- Someone dies before their birth, or is born or dies on or before the day that one of their ancestors was born.
- An estate or a bequest is left to the deceased, or two bequests go to one person.
- A will would be too much even for someone who held the whole ranch.

So a file still opens if it has something that merely isn't counted. Open also refuses a field that doesn't belong, a field that's given twice and a date that it can't read. It names the field, the date or the mistake that it found.

A ranch that's already saved in the browser loads even with a mistake, so that it can be mended. Until then, the page names the mistake and warns that a download won't open.

### Saving

- The ranch is kept only in your browser, where it outlasts a crash. Download makes a copy that a relative can Open.
- A ranch from an earlier version gives the same figures, and a bequest that doesn't say what it's a portion of is of the estate.
- Undo lasts until the page is reloaded or another tab changes the ranch, which also closes any open form. A tab that missed such a change shows it in place of making its own, and says so.

## What's proved, and what's only tested

The rules in bold are proved for every family, history and day. The proofs cover the calculations in site/src/rules/, for calls that return, and rely on Stet's big integers. It's also proved that Open takes only a ranch that has passed its check.

Three things are proved only in part.

- The notes are proved to have at least one question if a date of birth costs someone an inheritance, a living owner is 110 or older, or a spouse's possible child is passed over. That it's the right question is only tested, and so is finding when something is to go to a spouse's descendants.
- The order and the wording of bequests are proved not to change that estate's division. That later figures stay the same is only tested.
- An estate is proved to be named beside a majority just when the shares found for it leave the group half or less. Finding those shares is only tested.

Everything else is only tested. That includes all that the page draws and says, its forms, its saving, and that it gives the calculations the right ranch, day and group. The page tests compare what's shown with answers that were worked out by hand, and the whole calculation is compared with a separate, plain version on random families. No test can crash the browser, so that was tried by hand.

Whenever a ranch is read, the page also checks that everyone comes after the person that they're listed under, that everyone who's referred to is there, that each bequest is more than nothing, and that each gift or sale is between two people for a portion of one whole.

## Limits

- There's one first owner. Deaths, gifts and sales need a full date.
- Someone with no date of birth may inherit when their parent is two, and nothing asks about it.
- Adding a second spouse takes the couple's children out of the first one's line, so it can change the figures. That form doesn't warn of it.
- Open only calls a file "damaged" if it has a wrong value, such as "By branch" for "by_branch". It doesn't say which.
- A copy that was downloaded before one of Open's checks was added may have to be mended in a text editor.
- If the saved ranch can't be read at all, the page says so and shows the example. It can't hand over the unreadable text.
- As of doesn't say when it can't take a date, such as June 31. It shows another day, and the field changes to match.
- Majority lists only the first twelve ways by branch and five by person, and says if there are more.
- Stet's pages are experimental, and this one has only been tried in Chromium.

## The code

    stet prove --thorough && stet test --thorough --scripts
    stet release        # writes the site to site/dist

site/src/rules/ has the rules, with no page in them. Start with history.stet, which states what every step has to keep, and estates.stet, which does so for a will. doubts.stet finds what to ask the lawyer, and questions.stet words it. A file whose name ends in _proofs has the lemmas for its namesake. site/src/state.stet has what's saved and what follows from it, and site/src/views/ draws that.

The page tests share driving.tests, reading.tests and wills.tests. A spec function, or the plain version in model.tests, may look like a copy of the code that it checks. Keep them apart, or one slip would change both.

The page uses Stet's look, tree view, data table, tabs, dialogs, menus, toasts, tooltips, shortcuts, file button, icons and undo. It leaves these parts.

- The combobox and MultiSelect aren't needed, since a family is short enough for a plain select, and a group is easier to weigh with every share beside its checkbox.
- The movable tree and sortable don't fit, since siblings and events are in order of date. A change of parent moves shares, so it's made in a form and not by a drag.
- Zoomable and panes aren't needed. The picture only grows sideways, so it scrolls. On a narrow screen the outline stacks above its explanation, and whatever doesn't fit beside a name goes on to the next line.
