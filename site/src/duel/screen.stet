// The duel's board, with its score and its controls beside it.
import icons { Icon }
import ../by_link/play_on { PlayOn }
import ../by_link/send { Send }
import ../screens
import ./arena { Arena }
import ./game
import ./history { History }
import ./leak_list { LeakList }
import ./result { Result }
import ./scoreboard { Scoreboard }
import ./turn { Turn }

pub view DuelScreen() {
  <div class="desk">
    <div class="panel">
      if game.by_link is not none {
        <button class="small back" on.click={screens.show_by_link(none)}>
          <Icon name={icons.arrow_left}/>"All duels"
        </button>
      }
      <Scoreboard/>
    </div>
    <div class="easel"><Arena/></div>
    <div class="panel">
      if game.duel.turn() is some(paint) {
        <Turn paint={paint}/>
        <LinkToSend/>
        if game.by_link is some(shown) and shown.stage() == :waiting {
          <PlayOn key={shown.link().code()} kept={shown}/>
        }
        <LeakList/>
      } else {
        <LinkToSend/>
        <Result/>
        <History/>
      }
    </div>
  </div>
}

view LinkToSend() {
  if game.by_link is some(shown) and shown.has_link_to_send() {
    <Send key={shown.link().code()} link={shown.link()}/>
  }
}
