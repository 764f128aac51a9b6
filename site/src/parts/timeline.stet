// Draws cuts as an editor sees them, with each clip as wide as it's long.
import ../rules/cuts { Clip, Cut }
import ../rules/frames
import ../rules/recut { Change }
import ../state/opened
import ../state/store
import ./scale
import ./timeline_layout

// These cuts share a scale, and each clip has the color of its shot's status.
pub view Timelines(shown: [Cut]) {
  live longest = shown.map(it => cuts.length(it.clips)).max() else 0
  live tones: Map<Text, Literal> = Map.of(
    store.standings.map((code, it) => (code, it.status)),
    ((code, status)) => (code, status.name),
  )

  <Monitor clip_count={shown.map(it => it.clips.size).max() else 0}>
    for cut in shown key cut.name {
      <Caption
        name={cut.name}
        label={cut.edits.last()?.label else "No list yet"}
        clips={cut.clips}
      />
      <Strip name={cut.name} clips={cut.clips} longest={@longest} tones={@tones}/>
    }
  </Monitor>
}

// Shows a cut above its new edit, with a ribbon from each clip to its new place.
pub view EditTimeline(cut: Cut, label: Str, clips: [Clip], changes: [Change]) {
  live longest = max(cuts.length(cut.clips), cuts.length(clips))
  live before = timeline_layout.blocks(cut.clips, @longest)
  live after = timeline_layout.blocks(clips, @longest)
  live tones: Map<Text, Literal> = Map.of(changes, it => (it.shot.code, it.outcome.name))

  <Monitor clip_count={max(cut.clips.size, clips.size)}>
    if cut.edits.last() is some(present) {
      <Caption name={cut.name} label={present.label} clips={cut.clips}/>
      <Strip name="the current edit" clips={cut.clips} longest={@longest} tones={@tones}/>
      <svg viewBox="0 0 100 10" preserveAspectRatio="none" aria-hidden="true">
        for i, (top, bottom) in timeline_layout.pairs(@before, @after) key i {
          <path
            class="tone-{@tones.get(top.clip.code) else "unchanged"}"
            d={timeline_layout.ribbon(top, bottom)}
          />
        }
      </svg>
    }
    <Strip name="the new edit" clips={clips} longest={@longest} tones={@tones}/>
    <Caption name={cut.name} label={label} clips={clips}/>
  </Monitor>
}

// A long film scrolls sideways, so that its clips stay wide enough to see and to press.
view Monitor(clip_count: Int, children: view()) {
  <div class="monitor dark"><div style.min-width="{clip_count * 14}px">children()</div></div>
}

view Caption(name: Str, label: Str, clips: [Clip]) {
  <p class="caption">
    <span><strong>{name}</strong>" · {label}"</span>
    <span class="muted">
      "{clips.size.with_noun("clip", "clips")}, {frames.in_words(cuts.length(clips))}"
    </span>
  </p>
}

// `longest` is the number of frames that fills the monitor. The clips are left out of the tab
// order, since a film can have thousands.
view Strip(name: Str, clips: [Clip], longest: Int, tones: Map<Text, Literal>) {
  live toned: List<(Clip, Literal)> = clips.map(it => (it, tones.get(it.code) else "unchanged"))

  <div class="strip" style.width="{scale.percent(cuts.length(clips), longest)}%">
    for i, (clip, tone) in @toned key i {
      label = timeline_layout.label_lines(clip.code)
      <button
        type="button"
        class="plain clip tone-{tone}"
        tabindex="-1"
        style.flex-grow="{clip.frames.count()}"
        style.--letters="{label.map(it => it.size).max() else 0}"
        aria-label="{clip.code} in {name}"
        data-tip="{clip.code}, {clip.frames.text()}"
        on.click={if store.film.shots.has(clip.code) { opened.open(clip.code) }}
      >
        <span>{label.join("\n")}</span>
      </button>
    }
  </div>
}
