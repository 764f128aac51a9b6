// The dialogs and fields that the page's forms are made of.
import widgets/dialog
import ../rules/frames { Frame, Span }
import ../rules/register { Refusal, Register }
import ../state/store

pub const bad_range = "Give a first frame and a last frame, in that order."

// What's wrong with a form's fields, before the register has been asked.
pub data Mistyped { message: Text }

// Closes once `save` succeeds, and otherwise stays open with the reason. A click outside doesn't
// close it, since that would lose what was typed.
pub view FormDialog(
  title: Str,
  accept: Str = "Save",
  save: later fn() fails Mistyped | Refusal,
  on.close,
  children: view(),
) {
  var problem = ""

  fn submit() {
    await save() catch failure {
      @problem = match failure {
        Mistyped(mistyped) => mistyped.message
        Refusal(refusal) => refusal.message
      }

      return
    }

    on.close()
  }

  <dialog.AlertDialog aria-label={title} on.close={on.close()}>
    <form on.submit={await submit()}>
      <h2>{title}</h2>
      children()
      if not @problem.is_empty() { <p class="alert danger" role="alert">{@problem}</p> }
      <footer>
        <button type="button" on.click={on.close()}>"Cancel"</button>
        <button class="primary">{accept}</button>
      </footer>
    </form>
  </dialog.AlertDialog>
}

// A range as it's being typed.
pub data TypedRange { first: Frame?, last: Frame? }

pub fn TypedRange.new(range: Span?) -> TypedRange {
  TypedRange { first: range?.first, last: range?.last }
}

pub fn TypedRange.span(self) -> Span? { frames.span(try @first, try @last) }

pub view RangeFields(edit range: TypedRange) {
  <div class="range-fields">
    <label>"First frame" <input inputmode="numeric" value={edit @range.first}/></label>
    <label>"Last frame" <input inputmode="numeric" value={edit @range.last}/></label>
    <output class="muted">
      if @range.span() is some(span) { "{frames.in_words(span.count())}" }
    </output>
  </div>
}

pub type Named = film | new_cut | cut(index: Size) | new_artist | artist(id: Int)

fn Named.present_name(self, film: Register) -> Text? {
  match self {
    :film => film.title
    :cut(index) => film.cuts.get(index)?.name
    :artist(id) => film.artist_name(id)
    :new_cut | :new_artist => none
  }
}

// Asks for one name.
pub view NameDialog(title: Str, named: Named, on.close) {
  var seen = named.present_name(store.film)
  var name: Text = @seen else ""

  fn give_name(edit film: Register) {
    if named.present_name(film) != @seen { fail Refusal.outdated }
    match named {
      :film => film.rename(@name)
      :new_cut => film.add_cut(@name)
      :cut(index) => film.rename_cut(index, @name)
      :new_artist => film.add_artist(@name)
      :artist(id) => film.rename_artist(id, @name)
    }
  }

  fn save() { await store.change((film, _) => give_name(edit film)) }

  <FormDialog title={title} save={save} on.close={on.close()}>
    <label>"Name" <input value={edit @name}/></label>
  </FormDialog>
}
