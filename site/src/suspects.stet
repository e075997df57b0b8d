// The suspects' portraits, which are also the buttons that name them.
import browser

import ./current
import ./game
import ./paint { Context, Frame }
import ./picture { Picture }
import ./round { Stamp }

const frame = Frame { left: -1, top: -1, width: 86, height: 70, scale: 4 }

table stamp_label(stamp: Stamp) -> Str {
  :culprit  => "In the suit"
  :mistaken => "Your answer"
  :rival    => "Still matched"
}

pub view Suspects() {
  <section class="suspects" aria-labelledby="suspects-title">
    <header>
      <h2 id="suspects-title">"The suspects"</h2>
      <p class="muted">
        if current.round.phase == :ready {
          "Exactly one is in the suit. Note how they differ."
        } else if current.round.phase is :named(_) {
          "Pick anyone to see where they differ from the culprit."
        } else {
          "The orange patch is what you’ve uncovered."
        }
      </p>
    </header>
    <ul
      class.crowded={current.round.puzzle.suspects.size > 6}
      class.waiting={current.round.phase == :stopped}
    >
      for suspect in 0..current.round.puzzle.suspects.size { <li><Card suspect={suspect}/></li> }
    </ul>
  </section>
}

view Card(suspect: Int) {
  live name = current.round.puzzle.suspects[suspect].animal.name()

  <button
    class="plain"
    class.compared={game.compared == suspect}
    aria-label={@name}
    disabled={current.round.phase == :ready}
    on.click={if event.click_count <= 1 { game.choose(suspect) }}
    on.keydown.space={if current.round.can_name() { event.stop_propagation() }}
  >
    <kbd>{suspect + 1}</kbd>
    <Portrait suspect={suspect}/>
    <span class="name">{@name}</span>
    if current.round.stamp(suspect) is some(stamp) {
      <span class="stamp {stamp.name}">{stamp_label(stamp)}</span>
    }
  </button>
}

// Painting up to nine of these whole at each stitch would be slow, so this adds just the new ones.
view Portrait(suspect: Int) {
  var context: Context? = none
  var marked = 0

  fn draw(fresh: Context) {
    paint.stitches(fresh, current.round.puzzle.order, "#fffaf0")
    paint.cells(
      fresh,
      current.round.puzzle.cells_of(suspect, current.round.puzzle.order.size),
      paint.ink,
    )

    // From here on paint can only darken, so the patch grows without covering the silhouette.
    fresh.global_composite_operation = :darken
    @context = fresh
    @marked = 0
    mark_uncovered()
  }

  fn mark_uncovered() {
    if @context is some(context) {
      paint.stitches(context, current.round.puzzle.order[@marked..current.round.off], "#f7b46e")
      @marked = current.round.off
    }
  }

  task grow_patch {
    restart on current.round.off

    mark_uncovered()
  }

  <Picture class="portrait" id="portrait-{suspect}" frame={frame} on.paint={draw(value)}/>
}
