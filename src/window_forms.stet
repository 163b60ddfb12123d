// How a road's hours and a unit's shifts are written in JSON.
import error
import json { Json }
import ./hours { Days, Window }

pub data WindowForm is Json { days: Days, from: Text, to: Text }
pub type WindowForms = List<WindowForm> where it.size <= 28

// `field` is the one that a 400 blames.
pub fn read(field: Str, forms: [WindowForm]) -> List<Window> {
  forms.map(
    form => error.check_field(
      field,
      Window.between(form.days, form.from, form.to),
      "each window needs two different times, such as 09:00 and 17:00",
    )
  )
}

pub fn view(windows: [Window]) -> List<WindowForm> {
  windows.map(window => WindowForm { days: window.days, from: window.from(), to: window.to() })
}
