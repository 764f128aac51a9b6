// What a new edit would do, before it's applied.
import widgets/tabs
import ../jobs/work_list { WorkList }
import ../parts/frame_bar { BarKey }
import ../parts/timeline { EditTimeline }
import ../rules/cuts { Clip, Cut }
import ../rules/frames
import ../rules/recut { Change, Outcome }
import ../rules/work { Job }
import ../state/store
import ./piles { Piles }

type Part = piles | draft

fn headline(lost: Int, added: Int) -> Text {
  approvals = if lost == 0 { "no approvals" } else { lost.with_noun("approval", "approvals") }
  work = if added == 0 { "no extra frames" } else { "{frames.in_words(added)} of work" }
  "This edit costs {approvals} and {work}."
}

pub view Comparison(cut: Cut, label: Str, clips: [Clip], changes: [Change], on.apply) {
  var part = Part.piles
  live jobs = recut.extra_work(changes)
  live added = changes.sum(it => it.added_frames())

  <div class="row">
    <h2>{headline(changes.count(it => it.loses_approval()), @added)}</h2>
    <button class="primary end" on.click={await on.apply()}>"Apply {label}"</button>
  </div>
  <dl class="tally">
    for outcome in Outcome.all {
      <div class="tone-{outcome.name}">
        <dt>{outcome.label}</dt>
        <dd>"{changes.count(it => it.outcome == outcome)}"</dd>
      </div>
    }
  </dl>
  <EditTimeline cut={cut} label={label} clips={clips} changes={changes}/>
  <tabs.Tabs
    id="parts"
    aria-label="Results"
    items={Part.all}
    selected={@part}
    on.select={@part = value}
  >
    view label(item) {
      match item {
        :piles => "Shot by shot ({changes.size})"
        :draft => "Extra work ({@jobs.size})"
      }
    }
  </tabs.Tabs>
  <tabs.Panel id="parts" class="stack">
    match @part {
      :piles => {
        <BarKey shows_earlier={true}/>
        <Piles changes={changes}/>
      }
      :draft => <Draft title="{store.film.title}, {cut.name}, {label}" jobs={@jobs} added={@added}/>
    }
  </tabs.Panel>
}

view Draft(title: Str, jobs: [Job], added: Int) {
  live owed = jobs.sum(it => it.frame_count()) - added

  if jobs.is_empty() {
    <p class="empty">"This edit makes no extra work."</p>
  } else {
    if @owed > 0 {
      <p class="muted">"This includes {frames.in_words(@owed)} already owed before this edit."</p>
    }
    <WorkList title={title} jobs={jobs}/>
  }
}
