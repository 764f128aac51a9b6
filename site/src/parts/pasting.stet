// The parts of a screen on which a cut list or a delivery sheet is pasted or opened.
import icons { Icon }
import uploads
import extra/code_view { CodeField, Mark }
import widgets/toasts
import ../rules/row_reader { Problem }

const problems_shown = 20

// Says so, and returns none, if the file isn't text.
pub fn text_of(file: File) -> Text? {
  text = await Files.read_text(file)
  if text is none {
    toasts.show("That file isn't plain text. Save it as CSV, or paste its cells.", kind: :error)
  }

  text
}

// Marks each line that has a problem.
pub view PasteField(edit text: Text, label: Str, problems: [Problem]) {
  live lines = row_reader.lines_of(@text)
  live marks = problems.map(it => Mark { line: it.line, start: 0, end: @lines[it.line - 1].size })

  <CodeField
    aria-label={label}
    placeholder="Paste the {label.lower_ascii()} here"
    marks={@marks}
    value={edit @text}
  />
}

pub view OpenButton(on.open: File) {
  <uploads.FileButton
    accept=".csv,.tsv,.txt"
    multiple={false}
    on.files={if value.first() is some(file) { on.open(file) }}
  >
    <Icon name={icons.upload}/>"Open a file"
  </uploads.FileButton>
}

pub view Problems(title: Str, advice: Str, problems: [Problem]) {
  <div class="card stack" role="alert">
    <h2 class="danger">{title}</h2>
    <p>{advice}</p>
    <ul class="problems">
      for problem in problems.first_items(problems_shown) {
        <li>"Line {problem.line}: {problem.message}"</li>
      }
    </ul>
  </div>
}
