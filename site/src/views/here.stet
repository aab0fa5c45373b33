// The panel during the day.
import ../game
import ../words/lines { scene_at }
import ../words/phrases { clock_time }
import ./dare_list { DareList }
import ./day_buttons { DayButtons }
import ./guide { Prologue }
import ./invitation { Invitation }
import ./layout { InOrder }
import ./news { EarlierStrikes, News }
import ./road_list { RoadList }
import ./strike_list { StrikeList }

pub view Here() {
  <InOrder>
    view choices() {
      <header class="here">
        <h2 id="here" tabindex="-1">"The {game.today.stop.label}"</h2>
        <span class="clock">{clock_time(game.today.time)}</span>
        <p>{scene_at(game.today.stop)}</p>
      </header>
      <StrikeList/>
      if game.today.allows(:stay_for_good) { <Invitation/> }
      <RoadList/>
    }
    view news() {
      if game.today.strikes.last() is some(strike) {
        <News key={strike.number} strike={strike}/>
      } else {
        <Prologue/>
      }
    }
    view dares() {
      if game.dares is some(three) { <DareList dares={three}/> }
    }
    view extras() {
      if game.today.strikes.size > 1 { <EarlierStrikes/> }
      <DayButtons/>
    }
  </InOrder>
}
