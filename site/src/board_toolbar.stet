// How the teams are coming along, and the buttons that change all of them at once.
import icons { Icon }
import widgets/dialog
import ../../share/apart
import ../../share/mixing
import ../../share/plan { Plan }
import ../../src/teams { Board }
import ./board_facts { count_named_nobody, count_unanswered, who_is }
import ./pair_alerts { ShutOutList }
import ./sizes_dialog { SizesDialog }
import ./undoable

pub view BoardToolbar(board: Board) {
  var is_sizing = false
  live missing = board.students.size - board.plan.places()

  fn place_the_rest() {
    everyone = board.students.map(student => copy student.id)
    mixed = mixing.place_the_rest(
      board.plan,
      board.choices,
      board.pairs,
      everyone,
      u32(Random.below(1 << 32)),
    )
    undoable.rearrange(board, mixed, :placed(mixed.placed.size - board.plan.placed.size))
  }

  <div class="row toolbar">
    <Progress board={board}/>
    <div class="row">
      <button class="ghost" on.click={@is_sizing = true}>
        <Icon name={icons.sliders_horizontal} class="wide-only"/>"Team sizes"
      </button>
      <button
        class="ghost"
        disabled={board.plan.placed.is_empty()}
        on.click={await start_over(board)}
      >
        <Icon name={icons.rotate_ccw} class="wide-only"/>"Start over"
      </button>
      <button
        disabled={board.plan.placed.size == board.students.size or @missing > 0}
        on.click={place_the_rest()}
      >
        <Icon name={icons.shuffle} class="wide-only"/>"Place the rest"
      </button>
    </div>
  </div>
  if @missing > 0 {
    <p class="alert warning">
      "The teams are {@missing.with_noun("place", "places")} short. Change the team sizes to fit everyone in."
    </p>
  }
  <ShutOutList board={board}/>
  if @is_sizing {
    <SizesDialog board={board} on.close={@is_sizing = false}/>
  }
}

fn start_over(board: Board) {
  emptied = Plan { sizes: board.plan.sizes }

  // The server may know of a pair that this screen hasn't heard of yet.
  if apart.clashes(board.plan, board.pairs).is_empty() {
    await undoable.save(board, emptied, :emptied, needs_undo: true) catch refusal {
      if refusal.code != apart.no_undo_code { fail refusal }
      await ask_to_empty(board, emptied)
    }
  } else {
    await ask_to_empty(board, emptied)
  }
}

fn ask_to_empty(board: Board, emptied: Plan) {
  detail = "This can't be undone, since some students who are kept apart share a team."
  if await dialog.confirm(
    "Start over?",
    detail: detail,
    accept: "Empty the teams",
    is_destructive: true,
  ) {
    await undoable.save(board, emptied, :emptied)
  }
}

view Progress(board: Board) {
  live stranded = who_is(board, :stranded).size

  <dl class="progress">
    <div><dt>"placed"</dt><dd>"{board.plan.placed.size} of {board.students.size}"</dd></div>
    <div><dt>"with a friend"</dt><dd>"{who_is(board, :with_friend).size}"</dd></div>
    <div><dt>"without one"</dt><dd class.warning={@stranded > 0}>"{@stranded}"</dd></div>
    <div><dt>"named nobody"</dt><dd>"{count_named_nobody(board)}"</dd></div>
    <div><dt>"not answered"</dt><dd>"{count_unanswered(board)}"</dd></div>
  </dl>
}
