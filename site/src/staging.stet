// What the picture of the turtle shows at each point in a game.
import ./paint/crowd { Person, Spot }
import ./paint/scene { Scene }
import ./paint/weather { Hour }
import ./rules/choices { Stage }
import ./rules/city { Street }
import ./rules/flood { Fate }
import ./rules/game { Game, Phase }
import ./rules/generation { Generation }
import ./rules/laws { Law, Laws, Subject }
import ./rules/life { Life }
import ./rules/people { Citizen, Newborn }
import ./words/phrases { listed, pearls }

// `is_animating` is true while the lot is falling, or the turtle is on her way down.
pub fn scene_for(game: Game, phase: Phase, ticked: [Law], is_animating: Bool) -> Scene {
  cradles = Scene { era: game.era, hour: :night, people: game.newborns.map(in_cradle) }
  match phase {
    :drafting => Scene { ..cradles, laws: copy ticked }
    :sealed(laws) => Scene { ..cradles, laws: each_of(laws), is_drawing: is_animating }
    :living(life) => during(life, is_animating)
    :finished => Scene { era: game.era, hour: :dawn, shows_flood_line: false }
  }
}

fn each_of(laws: Laws) -> List<Law> { Subject.all.map(subject => laws.on(subject)) }

fn in_cradle(birth: Newborn) -> Person {
  lungs = if birth.is_frail { ", weak lungs" } else { "" }
  caption = "{birth.name()}: {pearls(birth.inheritance)}{lungs}"
  Person { citizen: Citizen(birth), spot: :cradle(birth.street), caption }
}

fn during(life: Life, is_animating: Bool) -> Scene {
  now = life.generation
  is_known = now.is_over() and not is_animating
  fates = flood.fates(now.laws, now.era, now.citizens)
  Scene {
    era: now.era,
    hour: if is_known { :dusk } else { hour_of(now.stage) },
    laws: each_of(now.laws),
    people: List.filled_by(
      fates.size,
      who => grown(now.citizens[who], if is_known { fates[who] } else { :lived }),
    ),
    you: life.you,
    has_dived: now.is_over(),
    shows_flood_line: not now.is_over(),
  }
}

table hour_of(stage: Stage) -> Hour {
  :youth    => :dawn
  :settling => :noon
  :prime    => :afternoon
  :dive     => :storm
}

fn grown(citizen: Citizen, fate: Fate) -> Person {
  spot: Spot = match (fate, citizen.plan) {
    (:drowned, _) => :lantern
    (_, some(:climb)) => :high_shell
    (_, some(:sail | :row)) => :boat
    else => :street(citizen.street())
  }

  about = if fate == :drowned { "drowned" } else { citizen.trade?.title else "no trade yet" }
  Person { citizen, spot, caption: "{citizen.birth.name()}: {about}" }
}

// The picture in words, for someone who can't see it.
pub fn describe(scene: Scene) -> Text {
  var groups = List<Text>()
  for street in Street.all {
    groups.push(
      group(scene, "on {street.title}", spot => spot == :cradle(street) or spot == :street(street))
    )
  }

  groups.push(group(scene, "on the high shell", spot => spot == :high_shell))
  groups.push(group(scene, "afloat", spot => spot == :boat))
  groups.push(group(scene, "drowned", spot => spot == :lantern))
  groups.retain(words => not words.is_empty())
  doing = if scene.has_dived { "diving" } else { "swimming" }
  company = if groups.is_empty() { "" } else { ", with {listed(groups)}" }
  "A city on a {doing} turtle{company}"
}

fn group(scene: Scene, place: Str, is_there: fn(Spot) -> Bool) -> Text {
  count = scene.people.count(person => is_there(person.spot))
  if count == 0 { "" } else { "{count} {place}" }
}
