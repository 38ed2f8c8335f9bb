// What a run's saves have left in the order's file, and so whether quitting has to ask first.
import ./order { Order }
import ./plan { Plan }
import ./sheet { is_sheet_of }

// Why q would ask. If several hold, it's the first of them.
pub type Risk = unsaved_changes | outdated_sheet | failed_save

// What a run knows of the order's file.
pub type OnFile =
  // It was the sheet of `kept` when the run last read or wrote it.
  | right_sheet
  // There was no file, and no save has been tried.
  | no_sheet
  // The run opened with a sheet that isn't the one it would write, and no save has succeeded since.
  | outdated_sheet
  // The last save failed, so the file may be gone, or have any order or none.
  | failed_save

pub type Saves {
  // The order as it was last saved, or else as it was at the start.
  pub readonly kept: Frozen<Order>,
  pub readonly on_file: OnFile,
}

// `found` is the text that `opening` was read from, if there is one.
pub fn Saves.new(opening: Plan, found: Str?) -> Saves {
  claim if result.on_file is :right_sheet { found is some(text) and is_sheet_of(text, opening) }

  Saves {
    kept: opening.order,
    on_file: match found {
      none => :no_sheet
      some(text) if text == sheet.write(opening) => :right_sheet
      else => :outdated_sheet
    },
  }
}

pub fn Saves.note_success(edit self, take saved: Frozen<Order>) {
  @kept = saved
  @on_file = :right_sheet
}

pub fn Saves.note_failure(edit self) {
  if @on_file is not :outdated_sheet { @on_file = :failed_save }
}

// Returns none if quitting with `current` would lose no work, and leave no sheet that could
// mislead.
pub fn Saves.risk(self, current: Order) -> Risk? {
  if current.steps != @kept.steps { return :unsaved_changes }
  match @on_file {
    :right_sheet | :no_sheet => none
    :outdated_sheet => :outdated_sheet
    :failed_save => :failed_save
  }
}
