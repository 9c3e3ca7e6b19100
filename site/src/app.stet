import ./controls { Controls, Score }
import ./garden { lessons }
import ./picture { Picture }
import ./squares { Squares }

view Page() {
  <main class="night dark">
    <header class="masthead"><h1>"Mend the Moon’s Reflection"</h1></header>
    <div class="heading"><h2>{lessons[0].title}</h2></div>
    <div class="stage">
      <Picture/>
      <Squares/>
    </div>
    <p class="advice">{lessons[0].advice}</p>
    <Score/>
    <Controls/>
  </main>
}
