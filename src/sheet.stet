// The whole picture: the verdict, one plate's three heat maps, and their legend.
import markup
import ./heat_map
import ./percent { Percent, true_signal }
import ./plates { Plate, Well }
import ./ramps { Ramp, darkest }
import ./report
import ./scales { Scale }
import ./simulation { Experiment, Maps }
import ./surveys { Survey, Tolerance }

// Lengths are in pixels.
const margin = 48
const maps_top = 140
const min_panel_width = 280  // This leaves room for the headings of a narrow plate.
const legend_height = 96
const shade_width = 2
const bar_width = (darkest + 1) * shade_width
const key_left = bar_width + 170  // This leaves room for the words after the bar.
const key_entry_width = 110
const key_sample_pitch = 20
const key_label_left = key_sample_pitch + 6

// The three maps share one scale, so that they can be compared. The true signal is in its middle,
// and it reaches at least 1% each way, so that a flat plate looks flat.
fn shared_scale(maps: Maps, ramp: Ramp) -> Scale {
  var reach: Percent = 1
  for found in maps.raw + maps.fitted + maps.corrected {
    if found is some(reading) { reach = max(reach, (reading - true_signal).abs()) }
  }

  Scale { low: true_signal - reach, high: true_signal + reach, ramp }
}

fn missed_wells(plate: Plate, corrected: [Percent?], tolerance: Tolerance) -> List<Well> {
  plate.wells().filter(well => surveys.is_miss(corrected[plate.index_of(well)], tolerance))
}

fn panel(left: Int, heading: Str, map: Html) -> Html {
  """
    <g transform='translate({left} {maps_top})'>
    <text y='-26' font-size='15' font-weight='bold'>{heading}</text>
    {map}</g>

    """
}

fn color_bar(scale: Scale) -> Html {
  swatches: List<Html> = List.filled_by(darkest + 1, shade => {
    fill = "{scale.ramp.color(shade)}"
    "<rect x='{shade * shade_width}' width='{shade_width}' height='20' fill='{fill}'/>"
  })

  """
    <g shape-rendering='crispEdges'>{swatches}</g>
    <text y='36'>{scale.low.text()}%</text>
    <text x='{bar_width / 2}' y='36' text-anchor='middle'>100%</text>
    <text x='{bar_width}' y='36' text-anchor='end'>{scale.high.text()}%</text>
    <text x='{bar_width + 10}' y='15'>of the true signal</text>
    """
}

// Adds an entry to the right of the others, on a new line of the SVG.
fn add_to_key(edit key: List<Html>, sample: Html, label: Str) {
  left = key_left + key.size * key_entry_width
  key.push("""

    <g transform='translate({left} 0)'>{sample}
    <text x='{key_label_left}' y='15'>{label}</text></g>
    """)
}

fn legend(scale: Scale, tolerance: Tolerance, has_unused: Bool) -> Html {
  one_well = [Well { row: 0, column: 0 }]
  var key = List<Html>()
  add_to_key(edit key, heat_map.control_marks(one_well, key_sample_pitch), "control")
  if has_unused {
    add_to_key(edit key, heat_map.unused_sample(key_sample_pitch), "unused")
  }

  add_to_key(
    edit key,
    heat_map.miss_marks(one_well, key_sample_pitch),
    "residual beyond ±{tolerance}%",
  )
  "{color_bar(scale)}{key}"
}

// Returns an SVG file that shows the plate with this number.
pub fn draw(experiment: Experiment, survey: Survey, plate_number: Int, ramp: Ramp) -> Text
    uses nothing {
  layout = experiment.layout
  maps = experiment.simulate(plate_number)
  scale = shared_scale(maps, ramp)
  missed = missed_wells(layout.plate, maps.corrected, survey.tolerance)

  stride = max(heat_map.width(layout.plate), min_panel_width) + margin
  panels = [
    panel(margin, "Raw", heat_map.draw(layout, maps.raw, scale, [])),
    panel(margin + stride, "Fitted plane", heat_map.draw(layout, maps.fitted, scale, [])),
    panel(margin + 2 * stride, "Corrected", heat_map.draw(layout, maps.corrected, scale, missed)),
  ]

  width = margin + 3 * stride
  maps_bottom = maps_top + heat_map.height(layout.plate)
  height = maps_bottom + legend_height
  verdict = report.verdict(survey)
  verdict_color = if survey.passed() { "#1a7f37" } else { "#b3141a" }
  which = if plate_number == survey.worst().plate_number { ", the worst," } else { "" }
  caption = "Plate {plate_number}{which} has {missed.size.with_noun("well", "wells")}"
  has_unused = not layout.unused.is_empty()
  definitions: Html = if has_unused { heat_map.hatch_pattern } else { "" }
  svg: Html = """
    <svg xmlns='http://www.w3.org/2000/svg' width='{width}' height='{height}'
      viewBox='0 0 {width} {height}' font-family='sans-serif' font-size='13' fill='#222'>
    <title>{verdict}</title>
    {definitions}<rect width='{width}' height='{height}' fill='#fff'/>
    <text x='{margin}' y='38' font-size='20' font-weight='bold' fill='{verdict_color}'>{verdict}</text>
    <text x='{margin}' y='62'>{report.conditions(experiment)}</text>
    <text x='{margin}' y='80'>{caption} beyond the tolerance.</text>
    {Html.join(panels)}<g transform='translate({margin} {maps_bottom + 28})'>
    {legend(scale, survey.tolerance, has_unused)}</g>
    </svg>

    """

  svg.xml()
}
