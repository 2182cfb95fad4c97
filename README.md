# Shares in the Family Ranch

A page that works out who owns what fraction of a family ranch, as preparation for meeting a lawyer. Outline the family, and enter dated gifts, sales and deaths, with any bequests. The page follows the shares down in exact fractions. It's arithmetic on what you enter, and not legal advice.

It opens with an invented family. Change that, or press **Start your own**.

- **Family** draws the shares over time. Choose anyone in the outline to see how they came by theirs, or to record a child, a spouse, a gift, a sale or a death.
- **History** lists every event, and lets you change it.
- **Compare** sets division by branch beside division equally within a generation.
- **Majority** shows which branches or people together hold more than half, and weighs any group that you tick. It names each estate whose method, changed alone, would lose them that majority.
- **For the lawyer** gathers it all to print, with questions to ask.

**As of** takes every tab to another day, which may be in the future. The ranch is kept only in your browser, where it outlasts a crash. **Download** makes a copy that a relative can **Open**, and Undo lasts until the page is reloaded or another tab changes the ranch.

It's written in Stet, whose pages are experimental. It has only been tried in Chromium.

    stet run --watch    # serves it at http://127.0.0.1:8080, with Node 22.15 or later
    stet prove --thorough && stet test --thorough --scripts
    stet release        # writes the site to site/dist

## How it works out the shares

The law differs from place to place. These are the page's rules.

- **A will may have any number of bequests, each a portion of the estate or of the whole ranch.** The estate is all that the deceased held after that day's gifts and sales, and not what other bequests leave, so their order doesn't matter. There can't be one to the deceased, or two to one person.
- **The bequests can't come to more than the estate,** counting both kinds, and any that would lapse. The form refuses such a will. If a later edit leaves the deceased too little for it, the will is kept and marked as not counted. All of its bequests then lapse, and none is scaled down or paid first.
- **Someone who's living at the end of that day takes their bequest.** If they had died, it passes through them to their descendants by the estate's method, unless it's "only if they survive". A bequest that nobody takes lapses and joins the rest, and so does one to someone who isn't born yet.
- **The rest goes to the descendants, unless someone is named.** With no bequests, that's the whole estate. If the named person had already died, it passes through them to their descendants. A bequest isn't charged against anyone's part of the rest.
- **A couple's children are both parents'.** When just one spouse is listed under someone, the children who are listed under that person are the spouse's too. That's for the spouse's estate, and for anything that passes through them, by either method. A child is left out if their own date of birth is on or before the spouse's, or more than 300 days after the spouse's death, and then the notes ask about it. The outline, the branches and the other rules about dates go just by whom a child is listed under.
- **With several spouses, the page can't tell whose the children are.** Each spouse then has only the children who are listed under them. When something is to go to such a spouse's descendants, the form for that death and the notes ask whether the partner's children are theirs.
- **If the rest has no heir, only the rest is unresolved.** A childless person's share doesn't go to their siblings by itself. It stays unresolved until you name someone, such as their late parent.
- **The methods are strict per stirpes, and per capita at each generation.** By branch is the first, so an estate is cut first among the children even if none is living. Equally within a generation is the second. An estate's method applies to each bequest and to the rest, one at a time. Compare picks out an estate when the method changes anyone's total from it.
- **A day's gifts and sales come before its deaths,** in the order that they were entered. An heir has to be born by that day, and to outlive it.
- **A second gift on one day, of "their share on that date", is of what the first one left.** So half to one child and half to another gives them 1/2 and 1/4, and the giver keeps 1/4.
- **A majority is more than half of the whole ranch.** An unresolved share sides with nobody.
- **Someone with no date of birth counts as born from the day after the latest date of birth among their ancestors.** If no ancestor has one, they're born in time for everything. A partner isn't an ancestor, and nor is a step-parent. When this stops a gift or a sale, or leaves an estate unresolved, the reason names that ancestor.
- **A birth more than 300 days after the parent's death is doubtful.** That's the parent whom the child is listed under. It can be saved and opened, and the figures follow the dates as entered. The forms for a person and for a death warn of it, for that person and for their children. The child's explanation and the notes for the lawyer ask whether the dates are right, whatever day is shown. If someone misses an estate by 300 days or less, the notes ask whether they should share in it.
- **A living owner who's 110 or older is doubtful too.** That's on the day that's shown, and by their own date of birth. The notes ask whether their death is missing, or its date wrong if a later one is entered. No figure changes.
- **Open refuses a file with one of the mistakes that are listed below.** So a copy that was downloaded before a check was added may have to be mended in a text editor.
- **Open never drops a field.** It refuses a file with one that no version of the page has written in that place, or with one twice over, and names it. It also says which name is repeated, or which date can't be read.

## The rules that it keeps

A person's *line* is that person, their children, those children's children, and so on. An only spouse's children include the couple's, as above. A person's *ancestors* are the parent whom they're listed under, that parent's, and so on.

These are proved, for every family as it's listed, every history and every day:

- **The shares always total exactly one ranch.** So do the living owners' and the unresolved ones together, with each holder listed once.
- **A share is unresolved just when its holder has died, leaving a rest that had no heir.** It stays exactly that rest of what they held when they died. Everyone else who has died holds nothing.
- **What the heirs take and what's left unresolved come to exactly what the deceased held.**
- **A bequest that doesn't lapse gives its line exactly its portion of the estate, or of the ranch,** whatever the other bequests are. The rest is all that those bequests leave. Each person takes just their part of each bequest, and their part of the rest.
- **A bequest is taken just when the person that it names is living, or has died leaving an heir in their line.** One that's "only if they survive" needs them living. If a will's bequests come to more than the deceased held, none is taken.
- **A bequest of the ranch gives everyone the same part of an estate as a bequest of the estate that comes to the same share.** Nor does the order of a will's bequests change anyone's part. That the figures then stay the same through the rest of the history is only tested.
- **Nobody gives away more than they held at the time.** A gift or a sale is carried out just when both people were alive and the giver held enough. It moves exactly that amount, and changes nobody else's share.
- **Nobody inherits after dying,** on the day that they die, or before their date of birth, if they have one. Nobody's share shrinks except by their own gift, sale or death.
- **Nobody without a date of birth gives, receives or inherits a share on or before the day that one of their ancestors was born.**
- **If someone misses a bequest or the rest just because of their own date of birth, the notes for the lawyer ask about it.** That's for the history as entered, up to the day that's shown. It's proved only that the notes then have at least one question. That one of them is about that person is only tested.
- **If a living owner is 110 or older on the day that's shown, the notes have a question.** That each such owner is asked about, and nobody else, is only tested.
- **A birth is doubtful just when it's more than 300 days after the parent's death.**
- **Each bequest, and the rest, stops at the first living person on each way down its line,** by either method. Each of them gets some of it, and nobody else does. So what's left to someone living is all theirs.
- **By branch, siblings' surviving lines receive equal portions** of each bequest and of the rest, in every generation of the line that it goes to. That's so whichever of a couple the line starts from.
- **What goes to the descendants of an only spouse passes over none of their living children,** whichever of the couple each is listed under. That's apart from any whom the dates leave out.
- **If something is to go to a spouse's descendants, and a child of their partner's isn't counted as one, the notes have a question.** Finding when something is to go to them is only tested. So are the question's words, and that the form asks it too.
- **Within a generation, each heir takes one equal portion** of what the earlier generations didn't take. There's a portion for each heir of that generation, and one for each member who has died leaving heirs. Each bequest, and the rest, is divided separately.
- **Every event counts once, in order of date,** starting from the first owner's whole ranch. Within a day, gifts and sales count in the order that they were entered, and then deaths. A day's shares count every event up to its end, and no later one.
- **A share's fraction is exact, and in its lowest terms.** So is a group's total, and the sum, product, quotient or difference of two fractions. A fraction is written as its own two numbers.
- **Compare's two other readings change only the method of each estate,** and keep all of these rules about shares.
- **A group is called a majority just when its shares come to more than half.** Each listed way to a majority needs every branch or person in it, and counts nobody twice and nobody who has died. At least one way is found whenever the living owners together hold more than half.
- **Open never takes a file with one of these mistakes,** and its check of the ranch that it has read refuses nothing else. So unlike the forms, it takes an impossible gift or sale, or a will that's more than the deceased held. Those aren't counted.
  - A missing or repeated name, or a year before 1000.
  - A death before that person's birth.
  - A birth or a death on or before the day that one of that person's ancestors was born.
  - An estate or a bequest that's left to the deceased, or two bequests to one person.
  - Bequests that would be too much even for someone who held the whole ranch.
- **Someone can be removed just when nothing refers to them,** unless they're the first owner.

The proofs are about calls that return, and rely on the claims of Stet's big integers. They stop at the functions in site/src/rules/, apart from the one about Open. These are only tested:

- That the page gives those functions the right ranch, day and group, and all that it draws, its forms and its saving. The page tests read the figures back, and compare them with answers that were worked out by hand. No test can crash the browser, so that was tried by hand.
- Percentages, the picture of the shares over time, and reading a typed amount. It's proved only that an amount is more than nothing and no more than the whole.
- The explanations, the reason that's given for a refusal or a lapse, which doubtful births a form warns of, and the rest of what the notes ask the lawyer.
- That the form refuses a will that comes to more than was held, and that the page marks one that a later edit has left so.
- That Open refuses and names a field that doesn't belong, a repeated name or a miswritten date, wherever it is in the file.
- That ranches which earlier versions saved or downloaded still give the same figures. Their bequests are of the estate.
- Which estates Compare picks out, and its amounts for each heir.
- That the estates named beside a majority are just those that would lose it if changed alone. That's compared with changing every death in turn and working out the whole history again. It's proved only that each later event then keeps the rules, and that an estate is named just when the shares found for it leave the group half or less.
- That moving or removing someone changes nothing else, and that whatever the forms allow can be downloaded and opened again.
- Where the branches begin, that no further way to a majority is missed, and that those with the fewest branches or people come first. The page lists the first twelve ways by branch and five by person, and says if there are more.

The whole calculation is also compared with a separate, plain version on random families and wills.

These are checked at run time, whenever a ranch is read from a file or the browser: everyone comes after the person that they're listed under, everyone who's referred to is there, each bequest is more than nothing, and each gift or sale is between two people, for a portion of one whole.

## Other things that you'd notice

- A gift or a sale that can't have happened isn't saved. If a later edit makes a saved one impossible, it's kept and marked as not counted. It isn't partly carried out. The same goes for one that only one of the methods allows, wherever the other method's figures are shown.
- There's one first owner, and each child is listed under one parent. A couple's children go under the family member, and a child listed under a spouse is a stepchild. The form for an only spouse's death starts with "Their descendants". For one of several spouses, it starts with their partner.
- An amount can be typed as 1/8, 0.125, 12.5%, half or all, or as a mixed percentage such as 33 1/3%, which is exactly 1/3.
- A bequest is shown as it was written. One of the estate that's taken also says how much of the ranch it came to, unless the deceased held the whole ranch.
- A will with a bequest of the ranch that comes to more than the deceased held, even if they held nothing, is named above every tab. If only one method leaves them too little, it's named wherever that method's figures are shown. Open takes it, unless it would be too much for someone who held the whole ranch.
- The notes ask about each lapsed bequest. If the deceased held nothing, they only ask about those of the ranch. They ask about a death on the same day, or a birth within 300 days, for anyone who would otherwise have taken from a bequest or from the rest. Nobody would have taken from the rest if there isn't one.
- If a ranch that's saved in the browser has a will that would be too much for any estate, its bequests all lapse too, until that mistake is mended. No form can save such a will.
- Deaths, gifts and sales need a full date. An estate can't reach anyone through a parent who isn't born yet.
- In the outline, whatever doesn't fit beside a name goes on to the next line.
- A change in another tab closes any form that's open. A tab that missed such a change shows it in place of making its own, and says so.
- No two people can have the same name, and nobody can be removed while anything refers to them.
- Open says what's wrong with a file that it refuses. A gift, a sale or a will that's no longer possible doesn't stop it. A ranch that's already saved in the browser loads even with such a mistake, so that it can be mended there. Until then the page names the mistake, and warns that a download won't open.
- If the saved ranch can't be read at all, the page says so and shows the example. It has no way to hand over the unreadable text.
- Majority lets you tick anyone living who holds a share in any of the three readings, or who would if one estate's method changed.
- The branches are the first owner's children's. Below an only child, they begin where the family forks.

## The code

site/src/rules/ has the rules, with no page in them. Start with history.stet, which states what every step has to keep, and estates.stet, which does so for a will. A file whose name ends in _proofs has only lemmas. site/src/state.stet has what's saved and what follows from it, and site/src/views/ draws that.

The page uses Stet's look, tree view, data table, tabs, dialogs, menus, toasts, tooltips, shortcuts, file button, icons and undo. It leaves these parts:

- **The combobox and MultiSelect.** A family is short enough for a plain select, and a group is easier to weigh with every share in sight beside its checkbox.
- **The movable tree, and sortable.** Siblings are in order of birth and events in order of date, and the order of bequests doesn't matter. A change of parent moves shares, so it's made in a form and not by a drag.
- **Zoomable and panes.** The picture only grows sideways, so it scrolls and its labels keep their size. The outline and its explanation stack on a phone, and need no divider.
