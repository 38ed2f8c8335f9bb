// How a sheet is handed over to be saved, and what the digitizer is told of that.
import io
import ./sheet

// Stores a sheet, and then looks at the design's file. It fails with a `sheet.Error` if it won't
// replace what the order's file now has.
pub type Store = fn(Str) -> DesignState fails io.Error | sheet.Error

// Whether the design's file is still as it was loaded. One that can't be read counts as changed.
pub type DesignState = as_loaded | changed

pub type Outcome = saved(DesignState) | failed(message: Text)

pub fn attempt(text: Str, store: Store) -> Outcome {
  design = pass_on(text, store) catch e {
    return :failed(message: match e {
      io.Error(problem) => "Couldn't save {problem}"
      sheet.Error(problem) =>
        "Couldn't save over the file: {problem.with_advice("Move that file away first.")}"
    })
  }

  :saved(design)
}

// A claim can name the calls of a function, but not those of a parameter.
pub fn pass_on(text: Str, store: Store) -> DesignState { store(text) }

pub table message_for(outcome: Outcome) -> Text {
  :saved(:as_loaded) => "Saved the sewing order and its thread list."
  :saved(:changed)   => "Saved, but the design's file has changed. Open it again to update the sheet."
  :failed(message)   => message
}
