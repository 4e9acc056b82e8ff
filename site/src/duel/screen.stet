// The duel's board, with its score and its controls beside it.
import ./arena { Arena }
import ./game
import ./history { History }
import ./leak_list { LeakList }
import ./result { Result }
import ./scoreboard { Scoreboard }
import ./turn { Turn }

pub view DuelScreen() {
  <div class="desk">
    <Scoreboard/>
    <div class="easel"><Arena/></div>
    <div class="panel">
      if game.duel.turn() is some(paint) {
        <Turn paint={paint}/>
        <LeakList/>
      } else {
        <Result/>
        <History/>
      }
    </div>
  </div>
}
