// The chart of real against imagined support. Each habit has a marker with its number.
import ../../src/results { HabitResult }
import ./chart_layout { Point, height, left, marker_radius, top, width }
import ./wording

const middle = chart_layout.point_for(0.5, 0.5)
const right = left + width
const bottom = top + height
const ticks: List<(F64, Text)> = [(0.0, "None"), (0.5, "Half"), (1.0, "All")]

pub view SupportChart(habits: List<HabitResult>) {
  live points = habits.map(
    it => chart_layout.point_for(wording.real_support(it.tally), wording.imagined_support(it.tally))
  )
  live markers = chart_layout.spread(@points)

  <figure>
    <svg
      viewBox="-12 -16 496 416"
      role="img"
      aria-label="Real support against imagined support, for each habit"
    >
      <Quarters/>
      <Axes/>
      for i, point in @points key i {
        <line
          class="leader"
          x1="{point.x}"
          y1="{point.y}"
          x2="{@markers[i].x}"
          y2="{@markers[i].y}"
        />
      }
      for i, result in habits {
        <Marker number={i + 1} result={result} at={@markers[i]}/>
      }
    </svg>
    if @markers != @points {
      <figcaption>
        "Markers that would overlap are moved apart. The exact figures are below."
      </figcaption>
    }
  </figure>
}

view Quarters() {
  <rect class="plot" x="{left}" y="{top}" width="{width}" height="{height}"/>
  <rect class="flag-quarter" x="{left}" y="{top}" width="{width / 2.0}" height="{height / 2.0}"/>
  <line class="half" x1="{middle.x}" y1="{top}" x2="{middle.x}" y2="{bottom}"/>
  <line class="half" x1="{left}" y1="{middle.y}" x2="{right}" y2="{middle.y}"/>

  // This is above the plot, where no marker can cover it.
  <text class="flag-name" x="{left + width / 4.0}" y="{top - 18.0}">
    {wording.verdict_label(:flagged)}
  </text>
}

view Axes() {
  for (share, label) in ticks key label {
    at = chart_layout.point_for(share, share)
    <text class="tick" x="{at.x}" y="{bottom + 28.0}" text-anchor="middle">{label}</text>
    <text class="tick" x="{left - 16.0}" y="{at.y + 4.0}" text-anchor="end">{label}</text>
  }
  <text class="axis" x="{middle.x}" y="{bottom + 52.0}">"Real support: who would keep it"</text>
  <text class="axis" transform="translate(4 {middle.y}) rotate(-90)">
    "Imagined support: the middle guess"
  </text>
}

view Marker(number: Int, result: HabitResult, at: Point) {
  <g class="marker" class.flagged={result.verdict is :flagged}>
    <title>"{result.habit.title}: {wording.figures(result.tally)}"</title>
    <circle cx="{at.x}" cy="{at.y}" r="{marker_radius}"/>
    <text x="{at.x}" y="{at.y}" dy=".35em">"{number}"</text>
  </g>
}
