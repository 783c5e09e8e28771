// Shows the sheet as a plotter would draw it, and offers its file.
import browser
import widgets/dialog { Dialog }
import ../drawing/lines { path_data }
import ../drawing/sheet { Paper, Sheet, lay_out, pen_color }
import ../studio

// These outlast the dialog, since someone's paper and pens seldom change between plots.
var paper = Paper.a4
var is_colored = false

pub view PlotDialog(on.close) {
  live sheet = lay_out(studio.pen_lines, studio.size, @paper)
  live meters = @sheet.ink_length() / 1000.0

  fn download() {
    Files.download(File([@sheet.to_svg(@is_colored)], "spires-upon-spires.svg"))
    on.close()
  }

  <Dialog class="plot" aria-label="Plot with a pen" on.close={on.close()}>
    <Preview sheet={@sheet}/>
    <form on.submit={download()}>
      <h2>"Plot with a pen"</h2>
      <p class="muted">
        "The file has only the lines that can be seen, at their real size, with a layer for each generation."
      </p>
      <label>
        "Paper"
        <select value={edit @paper}>
          for choice in Paper.all { <option value={choice.name}>{choice.label}</option> }
        </select>
      </label>
      <label>
        <input type="checkbox" role="switch" checked={edit @is_colored}/>
        "A color for each generation"
      </label>
      <p id="plot-totals">
        "{@sheet.stroke_count().with_noun("stroke", "strokes")}, {@meters.to_fixed(1)} m of line"
      </p>
      <footer>
        <button type="button" on.click={on.close()}>"Cancel"</button>
        <button class="primary">"Download SVG"</button>
      </footer>
    </form>
  </Dialog>
}

view Preview(sheet: Sheet) {
  <svg viewBox="0 0 {sheet.width} {sheet.height}" role="img" aria-label="The plotted sheet">
    for generation, lines in sheet.generations key generation {
      <path d={path_data(lines)} stroke={pen_color(generation, @is_colored)}/>
    }
  </svg>
}
