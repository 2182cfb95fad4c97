// Reads a downloaded copy of a ranch, which may have been mended in a text editor.
import json
import ./checks
import ./ranch { Ranch }

pub type Refusal = damaged | mistake(Text)

pub fn read(text: Str) -> Ranch fails Refusal {
  claim if succeeds { checks.is_sensible(result) }

  opened = json.try_decode<Ranch>(text) else fail :damaged
  if checks.ranch_problem(opened) is some(problem) { fail :mistake(problem) }
  opened
}
