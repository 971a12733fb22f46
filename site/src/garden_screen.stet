// The garden's beds.
import ../../src/beds
import ./layout { Layout }

view GardenScreen() at "/" in Layout {
  live names = await Server.beds.names()

  <h1>"The garden"</h1>
  <p>{@names.size.with_noun("bed", "beds")}</p>
  <button on.click={Server.sign_out("/")}>"Sign out"</button>
}
