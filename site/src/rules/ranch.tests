import ./account
import ./checks
import ./chronicle
import ./files
import ./helpers { day, listed }
import ./history
import ./questions
import ./river

// A download with every part of the first format. Families keep these, so it has to go on opening.
const download = """
  \{"name": "Dry Creek", "family": \{"people": [
    \{"name": "Ida", "tie": "unrelated", "born": "1900-01-31",
     "death": \{"date": "1970-05-01", "method": "by_branch", "left_to": 1}},
    \{"name": "José", "tie": \{"spouse_of": 0},
     "death": \{"date": "1980-05-01", "method": "by_generation", "left_to": 0}},
    \{"name": "Al", "tie": \{"child_of": 0}, "born": "1930-02-28"},
    \{"name": "Bo", "tie": \{"child_of": 0}, "death": \{"date": "1975-05-01", "method": "by_branch"}},
    \{"name": "Cy", "tie": \{"child_of": 3}},
    \{"name": "Buyer", "tie": "unrelated"}
  ]}, "transfers": [
    \{"date": "1960-05-01", "kind": "gift", "from": 0, "to": 2,
     "portion": \{"numerator": "1", "denominator": "5"}, "basis": "ranch", "note": ""},
    \{"date": "1990-05-01", "kind": "sale", "from": 4, "to": 5,
     "portion": \{"numerator": "3", "denominator": "4"}, "basis": "holding", "note": "A well"}
  ]}
  """

test "a download opens, with the shares that were worked out by hand" {
  opened = files.read(download)
  expect listed(history.shares_on(opened, history.replay(opened), day(2000)))
    == ["0", "0", "3/5", "0", "1/10", "3/10"]
}

// This is from before a bequest said what it's a portion of. ranch_bequests.tests opens it.
pub const download_with_will = download.replace(
  `"left_to": 0}`,
  """
    "left_to": 0, "bequests": [
      \{"to": 5, "portion": \{"numerator": "1", "denominator": "4"}, "only_if_survives": false},
      \{"to": 3, "portion": \{"numerator": "1", "denominator": "8"}, "only_if_survives": true}
    ]}
    """,
)

const download_with_both_kinds = download_with_will.replace(
  `"only_if_survives": false`,
  `"basis": "ranch", "only_if_survives": false`,
)

test "a download with a bequest of the ranch opens too" {
  // Of José's 4/5, the buyer takes 1/4 of the ranch. Bo's bequest lapses, so Al and Cy share 11/20.
  opened = files.read(download_with_both_kinds)
  expect listed(history.shares_on(opened, history.replay(opened), day(1985)))
    == ["0", "0", "19/40", "0", "11/40", "1/4"]
}

type Digit = u8 where it <= 9

test "a download with wrong digits is refused, or can be checked and explained" (
  slips: [(u16, Digit); 3],
) {
  var bytes = each(download, download_with_will, download_with_both_kinds).bytes.list()
  digits = List.filled_by(bytes.size, at => at).filter(at => bytes[at].is_digit())
  for (pick, digit) in slips { bytes[digits[pick % digits.size]] = '0' + digit }

  opened = json.try_decode<Ranch>(bytes.utf8_lossy()) else return
  _ = checks.ranch_problem(opened)
  steps = history.replay(opened)
  _ = questions.for_notes(opened, steps, day(9999))
  _ = river.columns(opened, steps)
  for step in steps { _ = chronicle.report(opened.family, step) }
  for id in opened.family.everyone() { _ = account.entries(opened.family, steps, id) }
}
