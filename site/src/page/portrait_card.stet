// The panel about the passenger who is being watched.
import icons { Icon }
import ../scene/palette
import ./acquaintance { Portrait }
import ./ledger { Swatch }
import ./play

pub view PortraitCard(person: Portrait) {
  <section class="panel portrait" aria-label="A passenger">
    <hgroup>
      <h2>{person.name}</h2>
      <p>{person.standing}</p>
    </hgroup>
    <button class="ghost icon small" aria-label="Stop watching" on.click={play.send(:look_away)}>
      <Icon name={icons.x}/>
    </button>
    <p>
      <Swatch color={palette.of_workplace(person.workplace)}/>
      "Bound for the {person.workplace.title}"
    </p>
    <p class="doing">{person.doing}</p>
    <p class="muted">
      "Has reached {person.reached.with_noun("junction", "junctions")}, and remembers {person.remembered}."
    </p>
  </section>
}
