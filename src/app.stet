// The state of the browser, and what the user can do to it. It knows nothing about the terminal.
import ./records { Dataset }
import ./slices { Analysis, MinSize }

pub type App {
  pub readonly file_name: Text,
  pub readonly dataset: Frozen<Dataset>,
  pub readonly min_size: MinSize,
  pub readonly analysis: Frozen<Analysis>,
  pub factor_row: Size = 0,
}

pub fn App.new(file_name: Str, take dataset: Dataset, min_size: MinSize) -> App {
  analysis = Frozen.of(slices.analyze(dataset, [], min_size))
  App { file_name, dataset: Frozen.of(dataset), min_size, analysis }
}
