import ./game
import ./pen { Pen }

view Page() {
  <main class="dark">
    <header><h1>"Something in Sheep’s Clothing"</h1></header>
    <div class="yard">
      <section class="panel" aria-label="The pen">
        <Pen/>
        <button on.click={game.start()}>"Pull the thread"</button>
        <button on.click={game.stop()}>"Stop the thread"</button>
        <p id="intact">{game.round.intact()}</p>
      </section>
    </div>
  </main>
}
