# Shares in the Family Ranch

A page that works out who owns what fraction of a family ranch, as preparation for meeting a lawyer. Outline the family, and enter dated gifts, sales and deaths. The page follows the shares down in exact fractions. It's arithmetic on what you enter, and not legal advice.

It opens with an invented family. Change that, or press **Start your own**.

- **Family** draws the shares over time. Choose anyone in the outline to see how they came by theirs, or to record a child, a spouse, a gift, a sale or a death.
- **History** lists every event, and lets you change it.
- **Compare** sets division by branch beside division equally within a generation.
- **Majority** shows which branches or people together hold more than half, and weighs any group that you tick.
- **For the lawyer** gathers it all to print, with questions to ask.

**As of** takes every tab to another day, which may be in the future. The ranch is kept only in your browser. **Download** makes a copy that a relative can **Open**, and Undo lasts until the page is reloaded or another tab changes the ranch.

It's written in Stet, whose pages are experimental. It has only been tried in Chromium.

    stet run --watch    # serves it at http://127.0.0.1:8080, with Node 22.15 or later
    stet prove --thorough && stet test --thorough --scripts
    stet release        # writes the site to site/dist

## Open questions

The brief leaves these open, and the law differs from place to place. This is what the page does.

- **Who is an heir?** Only descendants, unless the estate is left to someone by name. If that person had already died, it passes through them to their descendants. A childless person's share doesn't go to their siblings by itself. It stays unresolved until you name someone, such as their late parent.
- **Which versions of the two methods?** By branch is strict per stirpes, cut first among the children even if none is living. Equally within a generation is per capita at each generation.
- **What about one day's events?** Gifts and sales come first, in the order that they were entered, and then deaths. An heir has to be born by that day, and to outlive it.
- **What's a majority?** More than half of the whole ranch. An unresolved share sides with nobody.

## The rules that it keeps

These are proved, for every family and every history:

- **The shares always total exactly one ranch.** An estate is divided whenever its line has someone living to take it. Otherwise it stays where it was.
- **Nobody gives away more than they held at the time.** A gift or a sale is carried out just when both people were alive and the giver held enough. It moves exactly that amount, and changes nobody else's share.
- **Nobody inherits after dying,** or on the day that they die. Nobody's share shrinks except by their own gift, sale or death.
- **By branch, siblings' surviving lines receive equal portions** of an estate, in every generation of the line that it goes to.
- **Within a generation, heirs of the same generation receive the same.** How much each generation gets is only tested.
- **Every event counts once, in order of date,** starting from the first owner's whole ranch.
- **A group is called a majority just when its shares come to more than half,** and each listed way to a majority needs every one of its parts.

The proofs are about calls that return, and rely on Stet's big integers. These are only tested:

- Picking out one day's shares, the order of events within a day, and showing a dead person's share as unresolved. The whole calculation is compared with a separate, plain version on random families.
- Reducing a share to its lowest terms for display, and reading a typed amount.
- The explanations, the comparison of the methods, the questions for the lawyer, and moving or removing people.
- Who is put in each branch or group, that the dead are left out of majorities, and that no way to a majority is missed. The page lists the first twelve ways by branch and five by person, and says if there are more.
- All that the page draws, its forms and its saving. The page tests read the figures back, and compare them with answers that were worked out by hand.

## Other things that you'd notice

- A gift or a sale that can't have happened isn't saved. If a later edit makes a saved one impossible, it's kept and marked as not counted. It isn't partly carried out. The same goes for one that only one of the methods allows.
- There's one first owner, and each child is listed under one parent. A couple's children go under the family member, and a spouse's estate is offered to that line. A child listed under a spouse is a stepchild.
- To leave just a part of an estate to someone, record a gift on the day of the death.
- Deaths, gifts and sales need a full date. Someone with no date of birth counts as born in time for everything.
- No two people can have the same name, and nobody can be removed while anything refers to them.
- The branches are the first owner's children's. Below an only child, they begin where the family forks.

## The code

site/src/rules/ has the rules, with no page in them. Start with history.stet, which states what every step has to keep. site/src/state.stet has what's saved and what follows from it, and site/src/views/ draws that.

The page uses Stet's look, tree view, data table, tabs, dialogs, menus, toasts, tooltips, shortcuts, file button, icons and undo. It leaves these parts:

- **The combobox and MultiSelect.** A family is short enough for a plain select, and a group is easier to weigh with every share in sight beside its checkbox.
- **The movable tree, and sortable.** Siblings are in order of birth and events in order of date. A change of parent moves shares, so it's made in a form and not by a drag.
- **Zoomable and panes.** The picture only grows sideways, so it scrolls and its labels keep their size. The outline and its explanation stack on a phone, and need no divider.
