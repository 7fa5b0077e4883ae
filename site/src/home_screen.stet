// The first screen, where a customer sees her telescopes.
import ../../src/telescopes
import ./layout { Heading, Shell }
import ./telescope_cards { TelescopeCards }

view HomeScreen() at "/" in Shell {
  live own = await Server.telescopes.mine()

  <Heading title="My telescopes" detail="Open one to find a stack of rings for its camera."/>
  <TelescopeCards
    listed={@own}
    empty="A technician will list your telescope here once it's on its pier."
  />
}
