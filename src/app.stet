// The state of the interface, and what the digitizer can do to it. There are no ports here.
import ./design { Design }

pub type App { pub readonly design: Frozen<Design>, pub readonly selected: Size = 0 }

pub fn App.new(take loaded: Design) -> App { App { design: Frozen.of(loaded) } }

pub fn App.select(edit self, position: Size) { @selected = position }
