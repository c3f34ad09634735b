// What the screen shows, and what each key does.
import extra/term_ui as ui
import ./records { Dataset }
import ./tally { Tally }

pub fn show(dataset: Dataset) {
  ui.label("{dataset.records.size.with_noun("record", "records")}")
  ui.label("Rejects: {Tally.of(dataset.records).figures().join("  ")}")
  ui.text("Factors: {dataset.factors.join(", ")}")
  ui.spacer()
  if ui.is_pressed(:char('q'), help: "quit") { ui.quit() }
  ui.key_help()
}
