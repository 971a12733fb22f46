import ../../share/families { Family }

// A family's color. There are always words beside it, so a screen reader skips it.
pub view FamilyDot(family: Family) {
  <span class="family-dot" aria-hidden="true" style.background-color={family.color}></span>
}
