import ../drawing/lines { path_data }
import ../drawing/tower
import ../rules/design { Design }
import ../studio

// Shows a tower as a small outline, and picks it when it's pressed.
pub view TowerButton(design: Design, label: Str = "", ...button) {
  <button on.click={studio.make(:whole(design))} ...>
    <svg viewBox="-360 -1000 720 1000" aria-hidden="true">
      <path transform="scale(1 -1)" d={path_data([tower.outline(design.profile)])}/>
    </svg>
    {label}
  </button>
}
