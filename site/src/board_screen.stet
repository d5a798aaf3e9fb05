// The first screen.
import ../../src/families
import ./layout { FamilyLayout }

view BoardScreen() at "/" in FamilyLayout {
  live me = await Server.families.me()

  <h1>{@me.family_name}</h1>
}
