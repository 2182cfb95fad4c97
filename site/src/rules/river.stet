// Lays out the picture of the shares over time. Every position is a fraction of its height.
import time { Date }
import ./family { Id }
import ./fraction { Fraction }
import ./history { Step }
import ./outline
import ./ranch { Ranch }
import ./shares { Shares }

// The whole ranch is this tall, and the rest is left for the gaps between bands.
pub const ranch_height = 0.8
const widest_gap = 0.04

// One person's share in one column. It's `is_new` if the column's event changed it.
pub data Band {
  person: Id,
  share: Fraction,
  top: F64,
  height: F64,
  is_unresolved: Bool,
  is_new: Bool,
}

// What flows from a band in the previous column to a band in this one.
pub data Ribbon { from: Id, to: Id, start: F64, end: F64, height: F64 }

// The shares just after one event. The first column has no date, and is from before them all.
pub data Column { date: Date?, caption: Text, bands: List<Band>, ribbons: List<Ribbon> }

pub fn columns(ranch: Ranch, steps: [Step]) -> List<Column> {
  order = outline.in_order(ranch.family)
  opening = stack(history.opening_shares(ranch), order)
  var laid_out: List<Column> = [
    Column { date: none, caption: "One owner", bands: opening, ribbons: [] },
  ]
  var unresolved = Set<Id>()
  for step in steps {
    if step.outcome is :refused(_, _) | :nothing_held(_) { continue }

    giver = source(ranch, step)
    if step.leaves_unresolved() { unresolved.add(giver) }

    earlier = copy laid_out[laid_out.size - 1].bands
    var bands = stack(step.after, order)
    for edit band in bands {
      band.is_unresolved = unresolved.has(band.person)
      band.is_new = band.person == giver or step.after.compare(step.before, band.person) != 0
    }

    laid_out.push(Column {
      date: step.date,
      caption: caption(ranch, step),
      ribbons: flows(earlier, bands, giver),
      bands,
    })
  }

  laid_out
}

// Returns the positions of the columns that show that day. There are several if they share a date.
pub fn showing(laid_out: [Column], day: Date) -> (Size, Size) {
  last = laid_out.find_last_where(column => column.date is not some(date) or date <= day)
    else panic("the first column has no date")
  (laid_out.find_where(column => column.date == laid_out[last].date) else last, last)
}

fn source(ranch: Ranch, step: Step) -> Id {
  match step.event {
    :transfer(index) => ranch.transfers[index].from
    :death(deceased) => deceased
  }
}

fn caption(ranch: Ranch, step: Step) -> Text {
  name = ranch.family.name(source(ranch, step))
  match step.event {
    :transfer(index) => "{name} {ranch.transfers[index].kind.verb}"
    :death(_) => "{name} died"
  }
}

fn stack(shares: Shares, order: [Id]) -> List<Band> {
  holders = order.filter(person => shares.has_any(person))
  gaps = F64(holders.size - 1)
  gap = min(widest_gap, (1.0 - ranch_height) / max(gaps, 1.0))
  var bands = List<Band>(), top = (1.0 - ranch_height - gap * gaps) / 2.0
  for person in holders {
    share = shares.of(person)
    height = share.to_float() * ranch_height
    bands.push(Band { person, share, top, height, is_unresolved: false, is_new: true })
    top += height + gap
  }

  bands
}

// Everyone keeps what they can, and any gain comes from the giver. Going through both columns from
// the top keeps the ribbons that leave one band from crossing each other.
fn flows(earlier: [Band], later: [Band], giver: Id) -> List<Ribbon> {
  var ribbons = List<Ribbon>()
  var next_start = Map.of(earlier, band => (band.person, band.top))
  for band in later {
    kept = min(band.height, earlier.first_where(it => it.person == band.person)?.height else 0.0)
    var end = band.top
    for origin in earlier {
      height = if origin.person == band.person {
        kept
      } else if origin.person == giver {
        band.height - kept
      } else {
        0.0
      }

      if height <= 0.0 { continue }

      start = next_start[origin.person]
      ribbons.push(Ribbon { from: origin.person, to: band.person, start, end, height })
      next_start[origin.person] = start + height
      end += height
    }
  }

  ribbons
}
