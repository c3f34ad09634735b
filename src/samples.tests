// Records for the tests of several modules.
import ./records { Dataset }

// Lines of CSV for this many rejects and passes, which all have the same values.
pub fn repeated(values: Str, rejects: Size, passes: Size) -> Text {
  "{values},fail\n".repeat(rejects) + "{values},pass\n".repeat(passes)
}

pub fn dataset(factors: Str, lines: [Text]) -> Dataset {
  records.parse("{factors},result\n{lines.join("")}") catch e { panic("a bad sample: {e}") }
}
