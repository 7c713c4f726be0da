// Puts the map on a sheet, as a whole SVG file.
import markup
import ./chart { Chart }
import ./direction
import ./drawing
import ./ground { margin }
import ./labels { memory_style }
import ./legend
import ./particulars { Particulars }
import ./svg
import ./vow { Phrases }
import ./zones

// `phrases` still have their tags, so that no name can turn the vow round.
pub fn render(invented: Chart, given: Particulars, phrases: Phrases, seed: u64) -> Text {
  chart = invented.retold(given)
  proper_names = chart.story.family.proper_names() + [chart.story.town]
  usual_direction = direction.of_most_words(phrases.join(" "))
  plan = zones.plan(vow.spoken(phrases, chart.story.family), usual_direction, proper_names)

  (left, top) = (-ground.half_width - margin, -ground.half_height - 50 - legend.banner_height)
  panels = legend.panels(chart.story, ground.half_height + 50)
  (width, height) = (-2 * left, panels.bottom + margin - top)

  // The sheet grows by as much as a long vow or the memories have shrunk, so they're never shown
  // below their full size.
  scale = min(drawing.zone_scale(plan), F64(chart.memory_size) / F64(memory_style.size))
  (shown_width, shown_height) = ((F64(width) / scale).round(), (F64(height) / scale).round())
  title = "All Lines to the Sneeze: {chart.story.town}"
  sheet: Html = """
    <svg xmlns='http://www.w3.org/2000/svg' viewBox='{left} {top} {width} {height}' width='{shown_width}' height='{shown_height}'>
    <title>{direction.marked([title], title, :from_left, [chart.story.town])[0]}</title>
    <rect x='{left}' y='{top}' width='{width}' height='{height}' fill='{svg.paper}'/>
    {legend.banner(chart.story, seed, top)}{drawing.map(chart, plan)}{panels.drawn}</svg>

    """
  sheet.xml()
}
