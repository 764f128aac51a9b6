// Draws a shot's used frames over the frames that it has.
import ../rules/frames { Span }
import ../rules/standing { Standing }
import ./scale { Scale }

pub type Fill = handles | used | missing | earlier

// Its parent has to be positioned, and gives it its height and its tone.
pub view Segment(ruler: Scale, range: Span, fill: Fill) {
  <span
    class="segment fill-{fill.name}"
    style.left="{ruler.left(range)}%"
    style.width="{ruler.width(range)}%"
  ></span>
}

// `earlier` is what was used before an edit, which is drawn as a line above the bar.
pub view FrameBar(standing: Standing, earlier: [Span] = []) {
  live ruler = scale.fitting(standing.available, standing.used + earlier)
  live label = "Uses {if standing.used.is_empty() { "none" } else { frames.text(standing.used) }} of {standing.available.text()}"

  <div
    class="frame-bar tone-{standing.status.name}"
    role="img"
    aria-label={@label}
    data-tip={@label}
  >
    <Segment ruler={@ruler} range={standing.available} fill={:handles}/>
    for range in standing.used key range.first {
      <Segment ruler={@ruler} range={range} fill={:used}/>
    }
    for range in standing.missing() key range.first {
      <Segment ruler={@ruler} range={range} fill={:missing}/>
    }
    for range in earlier key range.first {
      <Segment ruler={@ruler} range={range} fill={:earlier}/>
    }
  </div>
}

pub view BarKey(shows_earlier: Bool = false) {
  <p class="bar-key tone-unchanged">
    <span><i class="fill-used"></i>"Used"</span>
    <span><i class="fill-handles"></i>"Handles"</span>
    <span><i class="fill-missing"></i>"Missing"</span>
    if shows_earlier { <span><i class="fill-earlier"></i>"Used before"</span> }
  </p>
}
