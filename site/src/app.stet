import widgets/dialog
import widgets/toasts
import widgets/tooltips
import ./game
import ./views/circle_vote { CircleVote }
import ./views/dining_table { DiningTable }
import ./views/ending { Ending }
import ./views/flashback { Flashback }
import ./views/help { Help }
import ./views/masthead { Masthead }
import ./views/notebook { Notebook }
import ./views/receipt { Receipt }
import ./views/threads { Legend }

// Undo can't bring a game back, so no button erases one without asking.
claim before game.start_over() { dialog.confirm returned true }

view Page() {
  <div class="restaurant light">
    <Masthead/>
    if game.evening.is_paid {
      <Ending/>
    } else {
      <main class="dinner">
        <DiningTable/>
        <Legend/>
        <Notebook/>
        <Receipt/>
      </main>
    }
    match game.overlay {
      some(:flashback(favor)) => <Flashback favor={favor} key={favor}/>
      some(:circle(circle)) => <CircleVote circle={circle}/>
      some(:help) => <Help/>
      none => {}
    }
    <dialog.ConfirmDialog/>
    <toasts.ToastList/>
    <tooltips.Tooltips/>
  </div>
}
