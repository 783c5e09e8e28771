// The frame round the elevation, where it's zoomed and its finish is chosen.
import extra/zoomable { Zoomable }
import ./elevation { Elevation, Finish }

var finish = Finish.stone

pub view Stage() {
  <section class="stage" aria-label="Elevation">
    <Zoomable label="The cluster" fills={true} most={16.0}><Elevation finish={@finish}/></Zoomable>
    <div class="segmented finishes" role="group" aria-label="Finish">
      for choice in Finish.all {
        <button aria-pressed={@finish == choice} on.click={@finish = choice}>{choice.label}</button>
      }
    </div>
  </section>
}
