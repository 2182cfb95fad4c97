// The ranch, the day that the page is showing, and what follows from them.
import locale
import storage
import time { Date }
import extra/undo
import widgets/toasts
import ./rules/checks
import ./rules/compare { Reading }
import ./rules/example
import ./rules/family { Id, Tie }
import ./rules/history
import ./rules/outline
import ./rules/ranch { Ranch }

// A form names people and transfers by position, so it's closed whenever the ranch changes.
pub type Form =
  | new_person(Tie)
  | person(Id)
  | death(Id)
  | new_transfer(from: Id?)
  | transfer(Size)
  | new_ranch
  | rename

pub table Section | label: Str {
  family          | "Family"
  history         | "History"
  compare         | "Compare"
  majority        | "Majority"
  brief           | "For the lawyer"
}

pub const example_ranch = example.silveira_ranch()

// Unlike the usual area, this one outlasts a crash of the browser.
live saved =
  storage.slot("ranch", example_ranch, area: :unsent, on.outside_change: follow_other_tab())

// Earlier versions of the page saved here. It's only read, and only until the first change.
live older = storage.slot("ranch", example_ranch, on.outside_change: follow_other_tab())
live has_saved = @saved.found is not none or @saved.is_unreadable

var versions = undo.History<Ranch>.new()

pub var today = current_date()
var chosen_day: Date? = none
pub var selected_name = ""
pub var section = Section.family
pub var form: Form? = none

pub live ranch = if @has_saved { @saved.value } else { @older.value }
pub live is_example = @ranch == example_ranch
pub live is_unreadable = if @has_saved { @saved.is_unreadable } else { @older.is_unreadable }
pub live family = @ranch.family
pub live day = @chosen_day else @today
pub live steps = history.replay(@ranch)
pub live shares = history.shares_on(@ranch, @steps, @day)
pub live groups = outline.groups(@family)
pub live scenarios = Reading.all.map(reading => compare.scenario(@ranch, reading, @day))
pub live forks = compare.forks(@family, @steps, @day)
pub live variations = @forks.map(fork => compare.variation(@ranch, @steps, fork, @day))
pub live can_undo = @versions.can_undo()
pub live can_redo = @versions.can_redo()

// A saved ranch may be older than one of the checks, and then Open would refuse its download.
pub live mistake = checks.ranch_problem(@ranch)

// Until someone is chosen, the first holder in the outline is explained.
pub live selected = @family.find(@selected_name)
  else outline.in_order(@family).first_where(id => @shares.has_any(id))
  else panic("the shares total one whole")

fn current_date() -> Date {
  locale.local_date(Clock.now()) else panic("the clock is out of range")
}

// A sleeping computer stops its timers, so this can't just wait for midnight.
task follow_clock {
  loop {
    await sleep(1m)
    @today = current_date()
  }
}

pub fn select(name: Str) { @selected_name = name }

pub fn show_section(chosen: Section) { @section = chosen }

// None stands for today.
pub fn show_day(chosen: Date?) { @chosen_day = chosen }

// Moves on from the day that's showing if that's too early to see an event on this one.
pub fn reach(date: Date) {
  if date > @day {
    show_day(if date > @today { date } else { none })
  }
}

pub fn open_form(opened: Form) { @form = opened }
pub fn close_form() { @form = none }

// Every change goes through here, so each one is saved and can be undone.
pub fn commit(next: Ranch) {
  close_form()
  if next == @ranch { return }

  @versions.record(@ranch)
  save(next)
}

pub fn replace_ranch(next: Ranch) {
  commit(next)
  (@chosen_day, @selected_name, @section) = (none, "", :family)
}

pub fn go_back() {
  var restored = copy @ranch
  if @versions.undo(edit restored) { restore(restored) }
}

pub fn go_forward() {
  var restored = copy @ranch
  if @versions.redo(edit restored) { restore(restored) }
}

fn restore(version: Ranch) {
  close_form()
  save(version)
}

// A tab that was frozen may have missed another's saves, so this looks before it writes.
fn save(next: Ranch) {
  shown = copy @ranch
  @saved.read_again()
  if @ranch == shown { return @saved.set(next) }

  follow_other_tab()
  toasts.show(
    "Another tab had changed the ranch, so your change wasn’t made. This is the latest.",
    kind: :warning,
    duration: 0s,
  )
}

// An Undo here would erase what the other tab did.
fn follow_other_tab() {
  @versions.clear()
  close_form()
}
