import ./paint/scene { Scene }
import ./views/stage { Stage }

view Page() {
  <div class="game light">
    <div class="stage">
      <Stage scene={Scene { era: :founding, hour: :night }}/>
      <h1>"Born on the Turtle"</h1>
    </div>
    <main></main>
  </div>
}
