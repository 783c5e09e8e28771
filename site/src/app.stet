import site
import widgets/shortcuts { Command }
import widgets/toasts
import widgets/tooltips
import ./studio
import ./views/census_table { CensusTable }
import ./views/controls { Controls }
import ./views/earlier_towers { EarlierTowers }
import ./views/pad { Pad }
import ./views/toolbar { Toolbar }
import ./views/stage { Stage }
import ./views/preset_picker { PresetPicker }

const config = site.Config { base: "./" }

type Shortcut = undo | redo | cancel

const commands: List<Command<Shortcut>> = [
  Command { id: :undo, label: "Undo", keys: "mod+z" },
  Command { id: :redo, label: "Redo", keys: "mod+shift+z" },
  Command { id: :redo, label: "Redo", keys: "mod+y" },
  Command { id: :cancel, label: "Drop the stroke", keys: "escape" },
]

view Page() {
  var listener = shortcuts.Listener()

  fn press(event: KeyEvent) {
    shortcut = @listener.press(event, commands) else return
    match shortcut {
      :undo => studio.undo()
      :redo => studio.redo()
      :cancel => studio.cancel()
    }
  }

  <div class="studio" on.keydown={press(event)}>
    <header>
      <hgroup>
        <h1>"Spires upon Spires"</h1>
        <p>"Draw half a tower, and smaller copies bud from its shoulders."</p>
      </hgroup>
      <Toolbar/>
    </header>
    <main>
      <Pad/>
      <Stage/>
      <aside>
        <section><h2>"Start from"</h2><PresetPicker/><EarlierTowers/></section>
        <Controls/>
        <CensusTable/>
      </aside>
    </main>
    <toasts.ToastList/>
    <tooltips.Tooltips/>
  </div>
}
