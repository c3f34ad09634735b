// What the screen shows, and what each key does.
import extra/term_ui as ui
import ./records { Dataset }

pub fn show(dataset: Dataset) {
  ui.label("{dataset.records.size.with_noun("record", "records")}")
  ui.text("Factors: {dataset.factors.join(", ")}")
  ui.spacer()
  if ui.is_pressed(:char('q'), help: "quit") { ui.quit() }
  ui.key_help()
}
