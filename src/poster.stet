// Puts the map on a sheet, as a whole SVG file.
import markup
import ./chart { Chart }
import ./drawing
import ./ground { margin }
import ./svg
import ./vow { Phrases }
import ./zones

pub fn render(chart: Chart, phrases: Phrases) -> Text {
  plan = zones.plan(phrases)
  (left, top) = (-ground.half_width - margin, -ground.half_height - margin)
  (width, height) = (-2 * left, -2 * top)

  // The sheet grows by as much as a long vow has shrunk, so the vow is always at its full size.
  scale = drawing.zone_scale(plan)
  (shown_width, shown_height) = ((F64(width) / scale).round(), (F64(height) / scale).round())
  sheet: Html = """
    <svg xmlns='http://www.w3.org/2000/svg' viewBox='{left} {top} {width} {height}' width='{shown_width}' height='{shown_height}'>
    <title>All Lines to the Sneeze: {chart.story.town}</title>
    <rect x='{left}' y='{top}' width='{width}' height='{height}' fill='{svg.paper}'/>
    {drawing.map(chart, plan)}</svg>

    """
  sheet.xml()
}
