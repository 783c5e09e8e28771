import icons { Icon }
import ../studio
import ./plot_dialog { PlotDialog }

pub view Toolbar() {
  var is_plotting = false

  <div class="row toolbar">
    <button
      class="ghost icon"
      aria-label="Undo"
      data-tip="Undo"
      disabled={not studio.can_undo}
      on.click={studio.undo()}
    >
      <Icon name={icons.undo_2}/>
    </button>
    <button
      class="ghost icon"
      aria-label="Redo"
      data-tip="Redo"
      disabled={not studio.can_redo}
      on.click={studio.redo()}
    >
      <Icon name={icons.redo_2}/>
    </button>
    <button class="ghost" on.click={Window.print()}><Icon name={icons.printer}/>"Print"</button>
    <button class="primary" on.click={@is_plotting = true}>
      <Icon name={icons.pen_tool}/>"Plot"
    </button>
  </div>
  if @is_plotting { <PlotDialog on.close={@is_plotting = false}/> }
}
