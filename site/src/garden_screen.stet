// The garden's beds.
import ../../src/garden
import ./layout { Shell }

view GardenScreen() at "/" in Shell {
  live names = await Server.garden.names()

  <h1>"The garden"</h1>
  <p>{@names.size.with_noun("bed", "beds")}</p>
}
