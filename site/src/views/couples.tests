// A couple's children are listed under one of them, and are the other's too.
import test_tabs { BrowserTab, css }
import ../rules/family { Death, Person }
import ../rules/helpers { bequest, bequest_of_ranch, dated, dated_gift, gift, on, person }
import ./driving {
  add_bequest, begin_death, change_estate, choose, open_family, open_page, portion_field,
}
import ./reading { outline_shares, read_asks, read_questions }

with test_tabs

const ida = person("Ida", died: 2000, left_to: 1)
const walt = dated("Walt", spouse_of: 0, died: "1995-01-01")
const vic = person("Vic", spouse_of: 0)
const al = person("Al", parent: 0)
const bo = person("Bo", parent: 0)
const sue = person("Sue", parent: 1)

fn living(someone: Person) -> Person { Person { ..someone, death: none } }
fn form_questions(tab: BrowserTab) -> List<Text> { tab.texts(css("dialog .doubt")) }

test "what's left to a spouse who had died goes to all of their children" {
  tab = open_family([ida, walt, al, bo, sue])
  expect outline_shares(tab) == "Sue 1/3, Al 1/3, Bo 1/3"
  expect read_questions(tab).is_empty()
  choose(tab, "Al")
  expect tab.texts(css(".working .reason"))[1]
    == "It was left to Walt’s line. Al’s was one of 3 surviving lines among Walt’s children."
  choose(tab, "Walt")
  expect tab.is_visible(
    "Walt had already died, so the whole ranch went straight to Al, Bo and Sue."
  )

  // Sue is still only Ida's stepchild.
  change_estate(tab, "Ida")
  expect form_questions(tab).is_empty()
  tab.type("The estate goes to", "Their descendants")
  tab.click("Save")
  expect outline_shares(tab) == "Al 1/2, Bo 1/2"
}

test "an only spouse's form starts with their descendants, who are all of their children" {
  tab = open_family([ida, living(walt), al, bo, sue])
  begin_death(tab, "Walt", "2005-01-01")
  expect tab.texts(css("dialog option:checked")) == ["Their descendants"]
  tab.click("Save")
  expect outline_shares(tab) == "Sue 1/3, Al 1/3, Bo 1/3"
}

test "a spouse's own estate, and a bequest to them, reach the couple's children" {
  tab = open_family([living(ida), walt, al, bo, person("Kit")], [gift(1960, 0, 1, "1/2")])
  expect outline_shares(tab) == "Ida 1/2, Al 1/4, Bo 1/4"
  expect tab.texts(css(".summary")) == ["Today, 3 owners hold the whole ranch."]
  begin_death(tab, "Ida", "2000-06-01")
  tab.type("The estate goes to", "Kit")
  add_bequest(tab, "Walt", "1/2")
  tab.click("Save")
  expect outline_shares(tab) == "Al 3/8, Bo 3/8, Kit 1/4"
}

test "the example keeps Amélia's saved choice, and its figures if she dies before Manuel" {
  tab = open_page()
  at_first = outline_shares(tab)
  change_estate(tab, "Amélia")
  expect tab.texts(css("dialog option:checked")) == ["Manuel"]
  tab.type("Date of death", "1970-11-06")
  tab.click("Save")
  expect outline_shares(tab) == at_first
}

test "by generation, the couple's grandchildren are pooled with the spouse's own" {
  tab = open_family([
    ida,
    walt,
    person("Al", parent: 0, died: 1990),
    bo,
    person("Sue", parent: 1, died: 1991),
    person("Cy", parent: 2),
    person("Dee", parent: 4),
    person("Eve", parent: 4),
  ])
  expect outline_shares(tab) == "Dee 1/6, Eve 1/6, Cy 1/3, Bo 1/3"
  tab.click("Compare")
  expect tab.texts(css(".holdings tbody tr > :last-child .share")) == ["2/9", "2/9", "2/9", "1/3"]
  expect tab.texts(css(".fork h3")) == ["Ida’s estate 2000, 1 of the ranch"]
}

test "a child who's born no later than the spouse, or over 300 days after their death, is left out" {
  (born, is_walts) =
    each(("1930-01-01", false), ("1930-01-02", true), ("1995-10-28", true), ("1995-10-29", false))
  tab = open_family([
    ida,
    Person { ..walt, born: on("1930-01-01") },
    al,
    Person { ..bo, born: on(born) },
    sue,
  ])
  if is_walts {
    expect outline_shares(tab) == "Sue 1/3, Bo 1/3, Al 1/3"
    expect read_questions(tab).is_empty()
  } else {
    expect outline_shares(tab) == "Sue 1/2, Al 1/2"
    expect read_questions(tab) == [
      "Is Bo Walt’s child?",
      "A child of Ida’s isn’t counted as Walt’s here if they were born on or before Walt’s date of birth, or more than 300 days after Walt’s death.",
    ]
  }
}

const whose: List<Text> = [
  "Are Al and Bo Walt’s children?",
  "Ida has more than one spouse, so the page can’t tell. No child who’s listed under Ida is counted as Walt’s here.",
]

test "with several spouses, the form and the notes ask whose the children are" {
  tab = open_family([ida, walt, al, bo, sue, vic])
  expect outline_shares(tab) == "Sue 1"
  expect read_questions(tab)[..2] == whose
  change_estate(tab, "Ida")
  expect form_questions(tab) == [whose.join(" ")]

  // Nothing is to go to his descendants now.
  tab.type("The estate goes to", "Their descendants")
  add_bequest(tab, "Walt", "1/2")
  expect form_questions(tab).size == 1
  tab.click("Only if they survive")
  expect form_questions(tab).is_empty()
  tab.click("Save")
  expect not read_questions(tab).has(whose[0])
}

test "with several spouses, nothing says flatly that one of them had no descendants" {
  will = [bequest(1, "1/2")]
  tab = open_family(
    [person("Ida", died: 2000, left_to: 1, bequests: will), walt, al, bo, vic],
    [gift(1960, 0, 1, "1/2")],
  )
  expect outline_shares(tab) == "Ida 1/2, Walt 1/2"
  choose(tab, "Walt")
  expect tab.texts(css(".account strong")) == ["Gift from Ida", "Died with no known heir"]

  doubt = "No descendant who’s listed under Walt was living, but Al and Bo may be Walt’s too."
  asked = read_questions(tab)
  expect asked.count(it => it == whose[0]) == 1
  expect asked.filter(it => it.contains(doubt)) == [
    "{doubt} So 1/2 of the ranch has been unresolved since 1995.",
    "It was 1/2 of the estate. Walt didn’t survive Ida. {doubt} So here it lapses, and joins the rest.",
    "It was left to Walt, who had already died. {doubt} So 1/2 of the ranch has been unresolved since 2000.",
  ]
  for section in ["Family", "History", "For the lawyer"] {
    tab.click(section)
    for denial in ["no living descendants", "nobody in that line", "had no descendant"] {
      expect not tab.screen().contains(denial)
    }
  }
}

const late_vic = dated("Vic", spouse_of: 0, died: "1998-01-01")

test "nothing asks whose the children are if the will that names a late spouse isn't counted" {
  giver = person("Ida", died: 2000, bequests: [bequest_of_ranch(1, "1/2")])
  tab = open_family([giver, walt, al, bo, late_vic], [dated_gift("1990-01-01", 0, 2, "3/4")])
  expect outline_shares(tab) == "Al 7/8, Bo 1/8"
  expect read_asks(tab) == ["What becomes of Ida’s bequest to Walt?"]
}

test "nor does it if the rest is left to a late spouse, and the bequests leave no rest" {
  giver = person("Ida", died: 2000, left_to: 1, bequests: [bequest(5, "all")])
  tab = open_family([giver, walt, al, bo, late_vic, person("Kit")])
  expect outline_shares(tab) == "Kit 1" and read_questions(tab).is_empty()
  change_estate(tab, "Ida")
  expect tab.value(portion_field(1)) == "all" and form_questions(tab).is_empty()
}

test "a bequest that passes through a late spouse, and then their late child, is explained to each" {
  tab = open_family([
    person("Ida", died: 2000, left_to: 5, bequests: [bequest(1, "1/2")]),
    walt,
    dated("Al", parent: 0, died: "1990-01-01"),
    bo,
    person("Cy", parent: 2),
    person("Kit"),
  ])
  expect outline_shares(tab) == "Cy 1/4, Bo 1/4, Kit 1/2"
  choose(tab, "Cy")
  expect tab.texts(css(".account strong")) == ["Bequest from Ida, through Walt"]
  expect tab.texts(css(".working .share")) == ["1", "1/2", "1/2", "1"]
  choose(tab, "Walt")
  expect tab.is_visible("Walt had already died, so 1/2 of the ranch went straight to Bo and Cy.")
  choose(tab, "Al")
  expect tab.is_visible("Al had already died, so 1/4 of the ranch went straight to Cy.")
}
