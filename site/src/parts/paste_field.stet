import icons { Icon }
import uploads
import extra/code_view
import widgets/toasts
import ../input/rows { Problem }

const problems_shown = 4

// A field to paste rows into, or drop a file on. `children` sums up the text when it has no
// problems.
pub view PasteField(
  title: Str,
  hint: Str,
  example: Str,
  problems: [Problem],
  edit text: Text,
  children: view(),
) {
  live lines = @text.lines().map(line => line.size)
  live marks = problems.map(problem => code_view.Mark {
    line: problem.line,
    start: 0,
    end: @lines.get(problem.line - 1) else 0,
  })

  action open(files: List<File>) {
    restart if running

    file = files.first() else return
    match await Files.read_text(file) {
      some(contents) => @text = contents
      none => toasts.show("That file isn't plain text.", kind: :error)
    }
  }

  <uploads.DropZone class="paste stack" on.files={open(value)}>
    <header class="row">
      <h2>{title}</h2>
      if @text == example { <span class="badge">"Example"</span> }
      <div class="row end">
        if @text.is_blank() {
          <button
            type="button"
            class="ghost small"
            aria-label="Use the example for {title}"
            on.click={@text = example}
          >
            "Use the example"
          </button>
        } else {
          <button
            type="button"
            class="ghost small"
            aria-label="Clear {title}"
            on.click={@text = ""}
          >
            "Clear"
          </button>
        }
        <uploads.FileButton
          class="ghost small"
          aria-label="Open a file for {title}"
          multiple={false}
          on.files={open(value)}
        >
          <Icon name={icons.folder_open}/>"Open a file"
        </uploads.FileButton>
      </div>
    </header>
    <p class="muted hint">{hint}</p>
    <code_view.CodeField aria-label={title} value={edit @text} marks={@marks}/>
    if problems.is_empty() {
      children()
    } else {
      <ul class="problems danger" role="alert">
        for problem in problems[..min(problems.size, problems_shown)] key problem.line {
          <li>"Line {problem.line}: {problem.message}"</li>
        }
        if problems.size > problems_shown { <li>"And {problems.size - problems_shown} more."</li> }
      </ul>
    }
  </uploads.DropZone>
}
