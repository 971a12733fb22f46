import icons { Icon }
import ../../share/sights { Sight }

// A landmark's picture and its name.
pub view SightLabel(sight: Sight) {
  match sight {
    :shed => <Icon name={icons.warehouse}/>
    :compost => <Icon name={icons.recycle}/>
    :water => <Icon name={icons.droplets}/>
    :tree => <Icon name={icons.tree_deciduous}/>
    :bench => <Icon name={icons.armchair}/>
    :gate => <Icon name={icons.fence}/>
  }
  <span>{sight.label}</span>
}
