// Which step of the job is showing. Each tab remembers its own.
import json { Json }
import storage

pub table Screen | label: Str {
  cables         | "Cables"
  plan           | "Plan"
  splice         | "Splice"
  diagram        | "Diagram"
  find           | "Find"
}

Screen is Json

// Forgetting the screen loses no work, so it gets no warning.
live choice = storage.slot("screen", Screen.splice, area: :session, shows_notice: false)
pub live shown = @choice.value

pub fn show(screen: Screen) { @choice.set(screen) }
