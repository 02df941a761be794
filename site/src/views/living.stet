// The screen on which the player makes each of a life's choices.
import ../paint/portrait { Sitter }
import ../rules/life { Life }
import ../words/biography
import ./parts { Heading }
import ./portraits { Portrait }

pub view Living(life: Life) {
  <Heading era={life.generation.era} title="You are {life.citizen().birth.name()}"/>
  <Identity life={life}/>
}

view Identity(life: Life) {
  citizen = life.citizen()

  <div class="identity">
    <Portrait sitter={Sitter { citizen, is_young: life.generation.stage is :youth | :settling }}/>
    <div>
      <p>"You were {biography.origins(citizen.birth)}"</p>
      <p class="wish">"Your wish is {citizen.birth.wish.title}."</p>
    </div>
  </div>
}
