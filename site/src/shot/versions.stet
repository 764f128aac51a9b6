// A shot's versions, with the controls for logging, reviewing and correcting them.
import icons { Icon }
import locale
import ../parts/forms { FormDialog, Mistyped, RangeFields, TypedRange }
import ../rules/frames { Span }
import ../rules/register { Refusal }
import ../rules/shots { Entry, Review, Shot, Version, VersionNumber, version_name }
import ../state/store

const bad_number = "Give a version number from 0 to {shots.max_version}."

// `expected` is the range that the next delivery is likely to have.
pub view Versions(shot: Shot, expected: Span) {
  var is_logging = false

  // These are the version and the history as they were when its form opened. The form isn't in the
  // version's row, which goes when the number changes.
  var correcting: (Version, List<Entry>)? = none

  <section class="stack">
    <div class="row">
      <h3>"Versions"</h3>
      <button class="end" on.click={@is_logging = true}>
        <Icon name={icons.plus}/>"Log a delivery"
      </button>
    </div>
    if shot.versions.is_empty() {
      <p class="muted">"Nothing has been delivered yet."</p>
    } else {
      <ul class="list versions" tabindex="-1">
        for version in shot.versions.reversed() {
          <VersionRow
            code={shot.code}
            version={version}
            on.correct={@correcting = (version, shot.history)}
          />
        }
      </ul>
    }
    if @is_logging {
      <DeliveryForm
        code={shot.code}
        next_number={shot.next_number()}
        expected={expected}
        on.close={@is_logging = false}
      />
    }
    if @correcting is some((seen, history)) {
      <CorrectionForm
        key={seen.number}
        code={shot.code}
        seen={seen}
        seen_history={history}
        on.close={@correcting = none}
      />
    }
  </section>
}

view VersionRow(code: Str, version: Version, on.correct) {
  live name = version_name(version.number)
  live details = [
    version.frames.text(),
    locale.date(version.day),
    version.artist else "",
    version.note,
  ]

  fn decide(review: Review) {
    await store.change_or_warn((film, day) => film.review(code, version.number, review, day))
  }

  <li>
    <div>
      <span>
        <strong>{@name}</strong> " "
        <span class="badge toned tone-{version.review.name}">{version.review.label}</span>
      </span>
      <small>{@details.filter(it => not it.is_empty()).join(" · ")}</small>
    </div>
    // Reject and Approve stay in place once one is pressed, so that a double click can't land on
    // Reopen.
    <div class="row">
      if version.review != :pending {
        <button class="small ghost" aria-label="Reopen {@name}" on.click={await decide(:pending)}>
          "Reopen"
        </button>
      }
      <div class="segmented">
        <button
          class="small"
          aria-label="Reject {@name}"
          aria-pressed={version.review == :rejected}
          on.click={await decide(:rejected)}
        >
          "Reject"
        </button>
        <button
          class="small"
          aria-label="Approve {@name}"
          aria-pressed={version.review == :approved}
          on.click={await decide(:approved)}
        >
          "Approve"
        </button>
      </div>
      <button class="small ghost" aria-label="Correct {@name}" on.click={on.correct()}>
        "Correct"
      </button>
    </div>
  </li>
}

view DeliveryForm(code: Str, next_number: Int, expected: Span, on.close) {
  var note = ""

  fn deliver(number: VersionNumber, range: Span) {
    await store.change((film, day) => film.deliver(code, number, range, @note, day))
  }

  <VersionForm
    title="A new version of {code}"
    accept="Log it"
    given_number={next_number}
    given_range={expected}
    range_advice="Give the whole range that was delivered, including its handles."
    save={deliver}
    on.close={on.close()}
  >
    <label>"Note" <input value={edit @note}/></label>
  </VersionForm>
}

view CorrectionForm(code: Str, seen: Version, seen_history: [Entry], on.close) {
  fn correct(number: VersionNumber, range: Span) {
    await store.change((film, day) => film.correct(code, seen, seen_history, number, range, day))
  }

  <VersionForm
    title="Correct {code} {version_name(seen.number)}"
    accept="Save"
    given_number={seen.number}
    given_range={seen.frames}
    save={correct}
    on.close={on.close()}
  >
    <p class="muted">"The version keeps its review, date, artist and note."</p>
  </VersionForm>
}

// Asks for a version's number and frames, which start as they're given. Its children come last.
view VersionForm(
  title: Str,
  accept: Str,
  given_number: Int,
  given_range: Span,
  range_advice: Str = "",
  save: later fn(VersionNumber, Span) fails Refusal,
  on.close,
  children: view(),
) {
  var typed_number = "{given_number}"
  var typed_range = TypedRange(given_range)

  fn check_and_save() {
    number = shots.read_version(@typed_number) else fail Mistyped { message: bad_number }
    range = @typed_range.span() else fail Mistyped { message: forms.bad_range }
    await save(number, range)
  }

  <FormDialog title={title} accept={accept} save={check_and_save} on.close={on.close()}>
    <label>"Version number" <input inputmode="numeric" value={edit @typed_number}/></label>
    if not range_advice.is_empty() { <p class="muted">{range_advice}</p> }
    <RangeFields range={edit @typed_range}/>
    children()
  </FormDialog>
}
