// Draws cuts as an editor sees them, with each clip as wide as it's long.
import ../rules/cuts { Clip, Cut }
import ../rules/frames
import ../rules/recut { Change }
import ../state/opened
import ../state/store
import ./timeline_layout { Block }

// These cuts share a scale, and each clip has the color of its shot's status.
pub view Timelines(shown: [Cut]) {
  live longest = shown.map(it => cuts.length(it.clips)).max() else 0
  live tones: Map<Text, Literal> = Map.of(
    store.standings.map((code, it) => (code, it.status)),
    ((code, status)) => (code, status.name),
  )

  <div class="monitor dark">
    for cut in shown key cut.name {
      <Caption
        name={cut.name}
        label={cut.edits.last()?.label else "No list yet"}
        clips={cut.clips}
      />
      <Strip name={cut.name} blocks={timeline_layout.blocks(cut.clips, @longest)} tones={@tones}/>
    }
  </div>
}

// Shows a cut above its new edit, with a ribbon from each clip to its new place.
pub view EditTimeline(cut: Cut, label: Str, clips: [Clip], changes: [Change]) {
  live longest = max(cuts.length(cut.clips), cuts.length(clips))
  live before = timeline_layout.blocks(cut.clips, @longest)
  live after = timeline_layout.blocks(clips, @longest)
  live tones: Map<Text, Literal> = Map.of(changes, it => (it.shot.code, it.outcome.name))

  <div class="monitor dark">
    if cut.edits.last() is some(present) {
      <Caption name={cut.name} label={present.label} clips={cut.clips}/>
      <Strip name="the current edit" blocks={@before} tones={@tones}/>
      <svg viewBox="0 0 100 10" preserveAspectRatio="none" aria-hidden="true">
        for i, (top, bottom) in timeline_layout.pairs(@before, @after) key i {
          <path
            class="tone-{@tones.get(top.clip.code) else "unchanged"}"
            d={timeline_layout.ribbon(top, bottom)}
          />
        }
      </svg>
    }
    <Strip name="the new edit" blocks={@after} tones={@tones}/>
    <Caption name={cut.name} label={label} clips={clips}/>
  </div>
}

view Caption(name: Str, label: Str, clips: [Clip]) {
  <p class="caption">
    <span><strong>{name}</strong>" · {label}"</span>
    <span class="muted">
      "{clips.size.with_noun("clip", "clips")}, {frames.in_words(cuts.length(clips))}"
    </span>
  </p>
}

// The clips are left out of the tab order, since a film can have thousands.
view Strip(name: Str, blocks: [Block], tones: Map<Text, Literal>) {
  <div class="strip">
    for i, block in blocks key i {
      code = block.clip.code
      <button
        type="button"
        class="plain clip tone-{tones.get(code) else "unchanged"}"
        tabindex="-1"
        style.left="{block.left}%"
        style.width="{block.right - block.left}%"
        aria-label="{code} in {name}"
        data-tip="{code}, {block.clip.frames.text()}"
        on.click={if store.film.shots.has(code) { opened.open(code) }}
      >
        <span>{code.replace("_", " ")}</span>
      </button>
    }
  </div>
}
