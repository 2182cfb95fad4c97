import json
import time
import ./example
import ./family { Family }
import ./helpers { bequest_of_ranch, person }

// The example, with a will added so that it has every field.
fn full_ranch() -> Ranch {
  silveira = example.silveira_ranch()
  giver = person("Ida", born: 1901, died: 2000, left_to: 2, bequests: [bequest_of_ranch(1, "1/10")])
  Ranch { ..silveira, family: Family { people: silveira.family.people + [giver] } }
}

const download = json.encode(full_ranch())

// Returns where each text in quotes starts and ends. The download has no quote within one.
fn quoted() -> List<(Int, Int)> {
  quotes = List.filled_by(download.size, at => Int(at)).filter(at => download[at] == '"')
  List.filled_by(quotes.size / 2, i => (quotes[2 * i] + 1, quotes[2 * i + 1]))
}

fn fields() -> List<(Int, Int)> { quoted().filter(((_, end)) => download[end + 1] == ':') }

fn spliced(start: Int, end: Int, text: Str) -> Text { "{download[..start]}{text}{download[end..]}" }

fn reason(text: Str) -> Text {
  _ = read(text) catch refusal {
    return if refusal is :mistake(why) { why } else { "damaged" }
  }

  "opened"
}

test "a download opens as the ranch that it was made from" {
  expect read(download) == full_ranch() and read(json.pretty(download)) == full_ranch()
}

test "wherever a field is misspelt, the file is refused and the field is named" {
  for (start, end) in fields() {
    field = download[start..end]
    for slip in [
      "{field[..1].upper_ascii()}{field[1..]}",
      "{field[..field.size - 1]}",
      "{field} ",
    ] {
      expect reason(spliced(start, end, slip)).contains("“{slip}”")
    }
  }
}

test "wherever any field is added, the file is refused or what the field says is kept" {
  names = Set.of(fields().map(((start, end)) => "{download[start..end]}"))
  for at in 0..download.size {
    if download[at] != '{' { continue }

    expect reason(spliced(at + 1, at + 1, `"remark":null,`)).contains("“remark”")
    for name in names {
      opened = read(spliced(at + 1, at + 1, "\"{name}\":\"1999-09-09\",")) catch _ { continue }
      expect json.encode(opened).contains("1999-09-09")
    }
  }
}

test "wherever a date is miswritten, the file is refused and the date is given" {
  slip = each("1990-1-1", "1990-02-30", "01/02/1990", "")
  dates = quoted().filter(((start, end)) => time.Date.parse(download[start..end]) is not none)
  expect dates.size == 33
  for (start, end) in dates {
    expect reason(spliced(start, end, slip)).contains("“{slip}”")
  }
}

test "whoever is given another's name, the file is refused and the name is given" {
  people = full_ranch().family.people
  for renamed in people {
    for other in people {
      if other == renamed { continue }

      slipped = download.replace("\"{renamed.name}\"", "\"{other.name}\"")
      expect reason(slipped).contains("called {other.name}.")
    }
  }
}

test "a field that's there twice is named, and what an editor may harmlessly write still opens" {
  expect reason(download.replace(`"born":"1901`, `"born":null,"born":"1901`))
    == "“born” is given twice for one person."
  (right, written) = each(
    (`"note":"A wedding present"`, `"note":null`),
    (`"note":"A wedding present"`, `"note":"\ud800"`),
    (`"born":"1901-06-01"`, `"born":null`),
    (`"bequests":[]`, `"bequests":null`),
    (`"to":1,`, `"to":1.0,`),
  )
  expect download.contains(right) and reason(download.replace(right, written)) == "opened"
}

test "a file that's empty, cut short or of another kind is damaged" {
  expect reason(each("", download[..100], "[]", "7")) == "damaged"
}
