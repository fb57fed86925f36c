// The first screen.
import ../../src/family
import ./joining { StartFamily, Waiting }
import ./layout { Shell }

view HomeScreen() at "/" in Shell {
  live me = await Server.family.me()

  match @me.family_name {
    none => <StartFamily/>
    some(name) if @me.standing == :waiting => <Waiting family_name={name}/>
    some(name) => <h1>{name}</h1>
  }
}
