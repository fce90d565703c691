// How the teams are coming along, and the buttons that change all of them at once.
import icons { Icon }
import ../../share/mixing
import ../../src/teams { Board }
import ./board_facts { count_named_nobody, count_unanswered, who_is }
import ./pair_alerts { ShutOutList }
import ./sizes_dialog { SizesDialog }
import ./undoable

pub view BoardToolbar(board: Board) {
  var is_sizing = false
  live missing = board.students.size - board.plan.places()

  fn place_the_rest() {
    everyone = board.students.map(student => copy student.id)
    mixed = mixing.place_the_rest(
      board.plan,
      board.choices,
      board.pairs,
      everyone,
      u32(Random.below(1 << 32)),
    )
    undoable.place_the_rest(board, mixed, mixed.placed.size - board.plan.placed.size)
  }

  <div class="row toolbar">
    <Progress board={board}/>
    <div class="row">
      <button class="ghost" on.click={@is_sizing = true}>
        <Icon name={icons.sliders_horizontal} class="wide-only"/>"Team sizes"
      </button>
      <button
        class="ghost"
        disabled={board.plan.placed.is_empty()}
        on.click={await undoable.start_over(board)}
      >
        <Icon name={icons.rotate_ccw} class="wide-only"/>"Start over"
      </button>
      <button
        disabled={board.plan.placed.size == board.students.size or @missing > 0}
        on.click={place_the_rest()}
      >
        <Icon name={icons.shuffle} class="wide-only"/>"Place the rest"
      </button>
    </div>
  </div>
  if @missing > 0 {
    <p class="alert warning">
      "The teams are {@missing.with_noun("place", "places")} short. Change the team sizes to fit everyone in."
    </p>
  }
  <ShutOutList board={board}/>
  if @is_sizing {
    <SizesDialog board={board} on.close={@is_sizing = false}/>
  }
}

view Progress(board: Board) {
  live stranded = who_is(board, :stranded).size

  <dl class="progress">
    <div><dt>"placed"</dt><dd>"{board.plan.placed.size} of {board.students.size}"</dd></div>
    <div><dt>"with a friend"</dt><dd>"{who_is(board, :with_friend).size}"</dd></div>
    <div><dt>"without one"</dt><dd class.warning={@stranded > 0}>"{@stranded}"</dd></div>
    <div><dt>"named nobody"</dt><dd>"{count_named_nobody(board)}"</dd></div>
    <div><dt>"not answered"</dt><dd>"{count_unanswered(board)}"</dd></div>
  </dl>
}
