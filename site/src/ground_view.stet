// The garden from above, which both the map and the coordinator's editor draw on.
import ../../share/ground { Area, Extent }

pub view Ground(extent: Extent, children: view(), ...div) {
  <div class="ground" style.--columns="{extent.width}" style.--rows="{extent.depth}" ...>
    children()
  </div>
}

// Puts what's in it over an area of the Ground. CSS counts a grid's lines from 1.
pub view Patch(area: Area, children: view()) {
  <div
    class="patch"
    style.grid-column="{area.left + 1} / span {area.width}"
    style.grid-row="{area.top + 1} / span {area.depth}"
  >
    children()
  </div>
}
