// A crop's name is marked in each year after its first.
import ../../src/plots { Crop }

pub view CropName(crop: Crop) {
  <span>
    {crop.name}
    if crop.since is some(first) { " " <small class="since">"since {first}"</small> }
  </span>
}

pub fn marked_name(crop: Crop) -> Text { "{crop.name} since {crop.since else return crop.name}" }
