// Crops that stand for more than one year. Alliums rest for three.
import test_tabs { css }
import server/scenarios
import ../crops
import ../main { play }
import ../plantings { Entry, refusal }
import ./long_garden { keeping, listed, long_garden, opening, two_years }
import ./small_garden { adding, removing }

with scenarios

test "a bed's rest counts from the last year of a stay" {
  play(() => {
    small = long_garden()
    _ = small.ann.send(keeping(small.oak(2027), "Garlic", two_years))
    expect opening(small, :alliums, 2028) == "Opens in 2032"
    for year in [2028, 2031] {
      expect refusal(small.bo, adding(small.oak(year), "Onions"))
        == "Ann grew Garlic here in 2027, to stay through 2028, so this bed rests from alliums through 2031."
    }

    expect refusal(small.bo, adding(small.oak(2028), "Peas")) == ""
  })
}

test "an uncleared perennial closes the bed to its family" with test_tabs {
  play(() => {
    small = long_garden()
    small.admin.send(Server.crops.set_rest(:roses, 2))
    _ = small.ann.send(keeping(small.oak(2027), "Strawberries", :until_cleared))
    for year in [2028, 2031] {
      expect refusal(small.bo, adding(small.oak(year), "Raspberries"))
        == "Ann grew Strawberries here in 2027, to stay until cleared, so this bed rests from the rose family until then, and for 2 years after."
    }

    tab = small.bo.open_tab("/?year=2028&family=roses&bed={small.oak_id}")
    expect tab.texts(css(".bed.shade-resting")) == ["Oak You Until cleared"]
    expect tab.texts(css(".memory li"))
      == ["Rose family Until cleared Ann grew Strawberries here in 2027, to stay until cleared."]
  })
}

test "warnings cover the whole stay and the rest after it" {
  play(() => {
    small = long_garden()
    _ = small.bo.send(adding(small.oak(2031), "Onions"))
    warning: Text = "Bo planned Onions here for 2031."
    expect refusal(small.ann, adding(small.oak(2027), "Leeks")) == ""
    expect refusal(small.ann, keeping(small.oak(2027), "Garlic", two_years)).starts_with(warning)
    planted = Entry { status: :planted }
    _ = small.ann.send(
      Server.plantings.add(small.oak(2027), "Garlic", [warning], planted, stay: two_years)
    )
    expect opening(small, :alliums, 2028) == "Opens in 2032"
  })
}

test "a new crop's stay has to suit its kind, and a change of kind leaves it alone" {
  play(() => {
    small = long_garden()
    expect refusal(small.ann, keeping(small.oak(2027), "Tomatoes", two_years))
      == "Tomatoes can't stay that long. An annual ends with its first year."
    expect refusal(small.ann, keeping(small.oak(2027), "Garlic", :until_cleared))
      == "Garlic can't stay that long. An overwintering crop may stay one more year."
    small.admin.send(Server.crops.set_kind("Chilies", :overwintering))
    _ = small.ann.send(keeping(small.oak(2027), "Chilies", two_years))
    small.admin.send(Server.crops.set_kind("Chilies", :annual))
    expect opening(small, :nightshades, 2028) == "Opens in 2032"
  })
}

test "the four-year limit goes by a crop's first year" {
  play(() => {
    small = long_garden()
    expect refusal(small.bo, keeping(small.oak(2031), "Garlic", two_years, status: :planned)) == ""
  })
}

test "a correction that adds or erases a crop gives its stay" {
  play(() => {
    small = long_garden()
    id = small.admin.send(keeping(small.oak(2024), "Rhubarb", :until_cleared))
    small.admin.send(removing(id, :planted))
    expect listed(small) == [
      "2024, Coordinator: Removed Rhubarb, recorded as “Planted”. It had no note. Its stay was “Until cleared”.",
      "2024, Coordinator: Added Rhubarb as “Planted”. Its stay was “Until cleared”.",
    ]
  })
}
