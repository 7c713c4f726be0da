// Puts the map on a sheet, as a whole SVG file.
import markup
import ./chart { Chart }
import ./drawing
import ./ground { margin }
import ./legend
import ./svg
import ./vow { Phrases }
import ./zones

pub fn render(chart: Chart, phrases: Phrases, seed: u64) -> Text {
  plan = zones.plan(phrases)
  (left, top) = (-ground.half_width - margin, -ground.half_height - 50 - legend.banner_height)
  panels = legend.panels(chart.story, ground.half_height + 50)
  (width, height) = (-2 * left, panels.bottom + margin - top)

  // The sheet grows by as much as a long vow has shrunk, so the vow is always at its full size.
  scale = drawing.zone_scale(plan)
  (shown_width, shown_height) = ((F64(width) / scale).round(), (F64(height) / scale).round())
  sheet: Html = """
    <svg xmlns='http://www.w3.org/2000/svg' viewBox='{left} {top} {width} {height}' width='{shown_width}' height='{shown_height}'>
    <title>All Lines to the Sneeze: {chart.story.town}</title>
    <rect x='{left}' y='{top}' width='{width}' height='{height}' fill='{svg.paper}'/>
    {legend.banner(chart.story, seed, top)}{drawing.map(chart, plan)}{panels.drawn}</svg>

    """
  sheet.xml()
}
