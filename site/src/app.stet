import widgets/dialog
import widgets/toasts
import widgets/tooltips
import ./game
import ./views/circle_vote { CircleVote }
import ./views/dining_table { DiningTable }
import ./views/ending { Ending }
import ./views/flashback { Flashback }
import ./views/help { Help }
import ./views/masthead { Masthead }
import ./views/notebook { Notebook }
import ./views/receipt { Receipt }
import ./views/threads { Legend }

// There's no Redo, so no button takes back more than one move at a time without asking.
claim before game.rewind(seen, kept) { kept == seen.size - 1 or dialog.confirm returned true }

view Page() {
  <div class="restaurant light">
    <Masthead/>
    if game.is_save_unreadable {
      <p class="alert warning lost-save" role="alert">
        "Your saved game couldn’t be read, so this is a new evening."
      </p>
    }
    if game.evening.is_paid {
      <Ending/>
    } else {
      <main class="dinner">
        <DiningTable/>
        <Legend/>
        <Notebook/>
        <Receipt/>
      </main>
    }
    match game.overlay {
      some(:flashback(favor)) => <Flashback favor={favor} key={favor}/>
      some(:retelling(favor, friend)) => <Flashback favor={favor} retold_by={friend} key={favor}/>
      some(:circle(circle)) => <CircleVote circle={circle}/>
      some(:help) => <Help/>
      none => {}
    }
    <dialog.ConfirmDialog/>
    <toasts.ToastList/>
    <tooltips.Tooltips/>
  </div>
}
