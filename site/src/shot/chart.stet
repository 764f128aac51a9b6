// Lines up what each cut uses of a shot with what each version contains.
import ../parts/frame_bar { Segment }
import ../parts/scale { Scale }
import ../rules/cuts { Cut }
import ../rules/frames { Span }
import ../rules/shots { Shot, version_name }

pub view Chart(shot: Shot, all_cuts: [Cut]) {
  live used = frames.merged(cuts.used_frames(all_cuts, shot.code))
  live ruler = scale.fitting(shot.brief.ordered(), @used + shot.versions.map(it => it.frames))

  <div class="chart dark" role="group" aria-label="Frames used and delivered">
    for cut in all_cuts if cut.is_active and cut.uses(shot.code) key cut.name {
      <Lane
        ruler={@ruler}
        label={cut.name}
        ranges={frames.merged(cut.frames_of(shot.code))}
        class="use"
      />
    }
    <hr/>
    for version in shot.versions.reversed() {
      <Lane
        ruler={@ruler}
        label={version_name(version.number)}
        ranges={[version.frames]}
        missing={frames.difference(@used, [version.frames])}
        class="tone-{version.review.name}"
      />
    }
    <Lane ruler={@ruler} label="Ordered" ranges={[shot.brief.ordered()]} class="order"/>
  </div>
}

view Lane(ruler: Scale, label: Str, ranges: [Span], missing: [Span] = [], ...div) {
  <div class="lane" ...>
    <span class="name">{label}</span>
    <div class="track">
      for range in ranges key range.first { <Segment ruler={ruler} range={range} fill={:used}/> }
      for range in missing key range.first {
        <Segment ruler={ruler} range={range} fill={:missing}/>
      }
    </div>
    <small>"{frames.text(ranges)} " <span class="muted">"({frames.count(ranges)})"</span></small>
  </div>
}
