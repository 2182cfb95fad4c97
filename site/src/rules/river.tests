import ./example
import ./helpers { day }
import ./random_ranch { random_ranch }

fn is_close(a: F64, b: F64) -> Bool { (a - b).abs() < 1e-9 }

test "there's a column for each event that moved a share or left one unresolved" {
  silveira = example.silveira_ranch()
  laid_out = columns(silveira, history.replay(silveira))
  expect laid_out.map(column => column.caption).join(", ")
    == "One owner, Manuel gave, Manuel died, Amélia died, Frank sold, Frank died, Joe died, Paul died, Diane gave"
  expect laid_out.map(column => column.bands.count(band => band.is_unresolved))
    == [0, 0, 0, 0, 0, 1, 1, 1, 1]
  expect laid_out.map(column => column.bands.count(band => band.is_new))
    == [1, 2, 1, 6, 2, 1, 4, 2, 2]
  expect showing(laid_out, day(1900)) == (0, 0) and showing(laid_out, day(2000)) == (4, 4)
}

test "bands are to scale and apart, and ribbons fill each one at both ends" (seed: u64) {
  entered = random_ranch(seed, has_wills: each(false, true))
  laid_out = columns(entered, history.replay(entered))
  for i in 1..laid_out.size {
    column = laid_out[i]
    var bottom = -1e-9
    for band in column.bands {
      expect band.top > bottom and band.top + band.height < 1.0 + 1e-9
      expect is_close(band.height, band.share.to_float() * ranch_height)
      bottom = band.top + band.height

      arriving = column.ribbons.filter(ribbon => ribbon.to == band.person)
      expect_filled(band.top, band.height, arriving.map(ribbon => (ribbon.end, ribbon.height)))
    }

    for band in laid_out[i - 1].bands {
      leaving = column.ribbons.filter(ribbon => ribbon.from == band.person)
      expect_filled(band.top, band.height, leaving.map(ribbon => (ribbon.start, ribbon.height)))
    }
  }
}

fn expect_filled(top: F64, height: F64, pieces: [(F64, F64)]) {
  var at = top
  for (start, size) in pieces {
    expect is_close(start, at)
    at += size
  }

  expect is_close(at, top + height)
}
