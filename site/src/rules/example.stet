// An invented family, which the page opens with.
import time { Date }
import ./family { Death, Family, Id, Method, Person, Tie }
import ./fraction { Fraction }
import ./ranch { Ranch, Transfer }

const manuel = 0
const amelia = 1
const joe = 2
const rosa = 3
const tony = 4
const frank = 5
const richard = 7
const steven = 8
const diane = 11
const paul = 12
const maya = 16
const hullers = 19

pub fn silveira_ranch() -> Ranch {
  people: List<Person> = [
    member("Manuel", :unrelated, "1898-04-12", died("1974-02-19", left_to: amelia)),
    member("Amélia", :spouse_of(manuel), "1903-09-30", died("1981-11-06", left_to: manuel)),
    member("Joe", :child_of(manuel), "1925-01-17", died("2014-08-23", method: :by_generation)),
    member("Rosa", :child_of(manuel), "1927-06-02", died("1979-05-14")),
    member("Tony", :child_of(manuel), "1930-03-25", died("1977-09-09")),
    member("Frank", :child_of(manuel), "1933-12-08", died("2009-01-27")),
    member("Carol", :child_of(joe), "1950-07-21"),
    member("Richard", :child_of(joe), "1952-10-04", died("2005-03-11")),
    member("Steven", :child_of(joe), "1956-02-13", died("2011-12-01")),
    member("Elena", :child_of(rosa), "1954-05-29"),
    member("Mark", :child_of(tony), "1955-08-16"),
    member("Diane", :child_of(tony), "1958-11-22"),
    member("Paul", :child_of(tony), "1961-04-07", died("2019-10-15")),
    member("Sam", :child_of(richard), "1980-09-18"),
    member("Nina", :child_of(richard), "1983-01-05"),
    member("Owen", :child_of(steven), "1987-06-26"),
    member("Maya", :child_of(diane), "1989-03-03"),
    member("Ava", :child_of(paul), "1992-12-12"),
    member("Leo", :child_of(paul), "1995-07-30"),
    Person { name: "Valley Hullers" },
  ]

  transfers: List<Transfer> = [
    Transfer {
      date: on("1968-12-20"),
      from: manuel,
      to: joe,
      portion: Fraction(1, 5),
      note: "For twenty years of running the harvest",
    },
    Transfer {
      date: on("1994-04-18"),
      kind: :sale,
      from: frank,
      to: hullers,
      portion: Fraction(1, 12),
      note: "To pay for a new well",
    },
    Transfer {
      date: on("2022-06-11"),
      from: diane,
      to: maya,
      portion: Fraction(1, 2),
      basis: :holding,
      note: "A wedding present",
    },
  ]

  Ranch { name: "Silveira Almond Ranch", family: Family { people }, transfers }
}

fn member(name: Str, tie: Tie, born: Str, death: Death? = none) -> Person {
  Person { name, tie, born: on(born), death }
}

fn died(day: Str, method: Method = :by_branch, left_to: Id? = none) -> Death {
  Death { date: on(day), method, left_to }
}

fn on(day: Str) -> Date { Date.parse(day) else panic("the example has a bad date") }
