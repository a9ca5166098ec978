// Which step of the job is showing. Each tab remembers its own.
import json { Json }
import storage

pub table Screen | label: Str {
  cables         | "Cables"
  plan           | "Plan"
  splice         | "Splice"
  diagram        | "Diagram"
  find           | "Find"
}

Screen is Json

live choice = storage.slot("screen", Screen.splice, area: :session)
pub live shown = @choice.value

pub fn show(screen: Screen) { @choice.set(screen) }
