// The ranch, the day that the page is showing, and what follows from them.
import locale
import time { Date }
import ./rules/example
import ./rules/history
import ./rules/outline

pub var ranch = example.silveira_ranch()
pub var today = locale.local_date(Clock.now()) else panic("the clock is out of range")
var chosen_day: Date? = none

pub live family = @ranch.family
pub live day = @chosen_day else @today
pub live steps = history.replay(@ranch)
pub live shares = history.shares_on(@ranch, @steps, @day)
pub live groups = outline.groups(@family)

pub var selected_name = ""

// Until someone is chosen, the first holder in the outline is explained.
pub live selected = @family.find(@selected_name)
  else outline.in_order(@family).first_where(id => @shares.has_any(id))
  else panic("the shares total one whole")

pub fn select(name: Str) { @selected_name = name }

// None stands for today.
pub fn show_day(chosen: Date?) { @chosen_day = chosen }
