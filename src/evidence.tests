import ./bookmarks { Condition }
import ./records { Dataset, Layout }
import ./samples

fn report_of(take dataset: Dataset, conditions: [Condition], layout: Layout = Layout {}) -> Text {
  var browser = App.new(Source { file_name: "parts.csv", sha256: "abc", layout }, dataset, 30)
  browser.bookmarks = [Bookmark { conditions }]
  report(browser)
}

fn presses() -> Dataset { samples.dataset("press,finish", samples.paradox()) }

test "a slice prints with its counts, its rivals and its warnings" {
  text = report_of(presses(), [Condition { column: "press", value: "new" }])
  expect text.cut_text("Slice 1: ").1 == """
    press = new
    ====================
                 Rejects    Rate    95% range
    All records  138/700   19.7%   16.9-22.9%
    press = new   77/350   22.0%   17.9-26.7% !

    All records, by press
    ---------------------
                  Rejects    Rate    95% range
    new (chosen)   77/350   22.0%   17.9-26.7% !
      ! new looks worse than old, but is better within every finish they share.
    old            61/350   17.4%   13.8-21.8% !
      ! old looks better than new, but is worse within every finish they share.

    ! new looks worse than old, but is better within every finish they share.
                        Rejects    Rate    95% range
    Overall: new         77/350   22.0%   17.9-26.7%
    Overall: old         61/350   17.4%   13.8-21.8%
    Within chrome: new   71/263   27.0%   21.9-32.7%
    Within chrome: old    25/80   31.3%   22.1-42.1%
    Within satin: new      6/87    6.9%    3.1-14.3%
    Within satin: old    36/270   13.3%    9.7-18.0%

    Factors within this slice, sharpest first
    -----------------------------------------
                     Rejects    Rate    95% range
    1. finish (2 values): separation 4.0
      worst: chrome   71/263   27.0%   21.9-32.7%
      best: satin       6/87    6.9%    3.1-14.3%

    """
}

test "a printed ranking carries its warnings" {
  expect report_of(presses(), []).contains("  ! A comparison reverses within finish.\n  worst: new")
}

test "the report says how the file was read" {
  text = report_of(presses(), [], Layout { reject_words: ["rework"], ignored_columns: ["a", "b"] })
  expect text.contains("SHA-256: abc\nResult column: result\nAlso read as a reject: rework\n")
  expect text.contains("Columns left out: a, b\n")
}

test "a bookmark whose slice has gone isn't passed over in silence" {
  text = report_of(presses(), [Condition { column: "press", value: "sold" }])
  expect text.contains("Slice 1: press = sold") and text.ends_with("It isn't in these records.\n")
}
