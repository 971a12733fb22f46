// How the map shades a bed for a family.
import ../../share/families { Family }
import ../../src/plots { Outlook, Plot, Resting }

pub table Shade | label: Str {
  open          | "Open"
  spoils        | "Would spoil a plan"
  resting       | "Resting"
}

pub fn outlook_for(plot: Plot, family: Family) -> Outlook {
  copy (plot.outlooks.first_where(outlook => outlook.family == family)
    else panic("a plot has every family"))
}

pub fn shade_of(outlook: Outlook) -> Shade {
  if outlook.resting is not none { return :resting }
  if outlook.warnings.is_empty() { :open } else { :spoils }
}

pub fn caption(outlook: Outlook) -> Text {
  if outlook.resting is some(resting) { opening(resting) } else { shade_of(outlook).label }
}

pub fn opening(resting: Resting) -> Text {
  "Opens in {resting.open_from else return "Until cleared"}"
}
