import site
import widgets/tooltips
import ./views/elevation { Elevation }
import ./views/preset_picker { PresetPicker }

const config = site.Config { base: "./" }

view Page() {
  <div class="studio">
    <header>
      <hgroup>
        <h1>"Spires upon Spires"</h1>
        <p>"Draw half a tower, and smaller copies bud from its shoulders."</p>
      </hgroup>
    </header>
    <main>
      <section class="drawing-board"></section>
      <section class="stage" aria-label="Elevation"><Elevation/></section>
      <aside>
        <section><h2>"Start from"</h2><PresetPicker/></section>
      </aside>
    </main>
    <tooltips.Tooltips/>
  </div>
}
