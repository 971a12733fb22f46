// The crops that every garden starts with. The coordinator can add others.
import ../share/families { Family }
import ../share/kinds { Kind }

pub fn common_crops(family: Family) -> List<Text> {
  names(family).split_text(", ").map(name => Text(name))
}

table names(family: Family) -> Str {
  :nightshades => "Chilies, Eggplant, Peppers, Potatoes, Tomatillos, Tomatoes"
  :brassicas   => "Arugula, Bok choy, Broccoli, Brussels sprouts, Cabbage, Cauliflower, Kale, Kohlrabi, Radishes, Turnips"
  :legumes     => "Clover, Fava beans, Green beans, Peas, Runner beans, Soybeans"
  :alliums     => "Garlic, Leeks, Onions, Scallions, Shallots"
  :cucurbits   => "Cucumbers, Melons, Pumpkins, Squash, Zucchini"
  :umbellifers => "Carrots, Celery, Cilantro, Dill, Fennel, Parsley, Parsnips"
  :beets       => "Amaranth, Beets, Chard, Quinoa, Spinach"
  :daisies     => "Endive, Lettuce, Marigolds, Radicchio, Sunflowers, Zinnias"
  :grasses     => "Oats, Rye, Sweet corn"
  :mints       => "Basil, Lavender, Mint, Oregano, Rosemary, Sage, Thyme"
  :roses       => "Blackberries, Raspberries, Strawberries"
  :others      => "Asparagus, Buckwheat, Nasturtiums, Okra, Phacelia, Rhubarb, Sweet potatoes"
}

// A crop's kind until the coordinator sets it.
pub fn usual_kind(crop: Str, family: Family) -> Kind {
  if overwintering.has(crop) { return :overwintering }
  is_perennial = crop == "Asparagus"
    or crop == "Rhubarb"
    or family == :roses
    or (family == :mints and crop != "Basil")
  if is_perennial { :perennial } else { :annual }
}

const overwintering: List<Text> = [
  "Garlic", "Leeks", "Onions", "Shallots", "Kale", "Broccoli", "Brussels sprouts", "Cabbage",
  "Fava beans", "Clover", "Rye", "Parsnips", "Chard", "Spinach",
]
