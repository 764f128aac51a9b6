// The dialogs and fields that the page's forms are made of.
import widgets/dialog
import ../rules/frames { Frame, Span }

pub const bad_range = "Give a first frame and a last frame, in that order."

pub view FormDialog(title: Str, accept: Str, problem: Str, on.submit, on.close, children: view()) {
  <dialog.Dialog aria-label={title} on.close={on.close()}>
    <form on.submit={on.submit()}>
      <h2>{title}</h2>
      children()
      if not problem.is_empty() { <p class="alert danger" role="alert">{problem}</p> }
      <footer>
        <button type="button" on.click={on.close()}>"Cancel"</button>
        <button class="primary">{accept}</button>
      </footer>
    </form>
  </dialog.Dialog>
}

// A range as it's being typed.
pub data TypedRange { first: Frame?, last: Frame? }

pub fn TypedRange.new(range: Span?) -> TypedRange {
  TypedRange { first: range?.first, last: range?.last }
}

pub fn TypedRange.span(self) -> Span? { frames.span(try @first, try @last) }

pub view RangeFields(edit range: TypedRange) {
  <div class="range-fields">
    <label>"First frame" <input inputmode="numeric" value={edit @range.first}/></label>
    <label>"Last frame" <input inputmode="numeric" value={edit @range.last}/></label>
    <output class="muted">
      if @range.span() is some(span) { "{frames.in_words(span.count())}" }
    </output>
  </div>
}
