import browser
import icons { Icon }
import widgets/toasts
import ../rules/code { encode }
import ../studio
import ./plot_dialog { PlotDialog }

action copy_link() {
  skip if running

  link = "{window.location.origin}{window.location.pathname}?tower={encode(studio.design)}"
  if await Clipboard.write(link) {
    toasts.show("Copied a link to this tower.", kind: :success)
  } else {
    toasts.show("This browser wouldn't copy the link.", kind: :error)
  }
}

pub view Toolbar() {
  var is_plotting = false

  <div class="row toolbar">
    <IconButton label="Undo" disabled={not studio.can_undo} on.click={studio.undo()}>
      <Icon name={icons.undo_2}/>
    </IconButton>
    <IconButton label="Redo" disabled={not studio.can_redo} on.click={studio.redo()}>
      <Icon name={icons.redo_2}/>
    </IconButton>
    <WordButton label="Copy link" class="ghost" on.click={copy_link()}>
      <Icon name={icons.link}/>
    </WordButton>
    <WordButton label="Print" class="ghost" on.click={Window.print()}>
      <Icon name={icons.printer}/>
    </WordButton>
    <WordButton label="Plot" class="primary" on.click={@is_plotting = true}>
      <Icon name={icons.pen_tool}/>
    </WordButton>
  </div>
  if @is_plotting { <PlotDialog on.close={@is_plotting = false}/> }
}

view IconButton(label: Str, children: view(), ...button) {
  <button class="ghost icon" aria-label={label} data-tip={label} ...>children()</button>
}

// A phone has room for only its icon.
view WordButton(label: Str, children: view(), ...button) {
  <button aria-label={label} ...>
    children()
    <span class="word">{label}</span>
  </button>
}
