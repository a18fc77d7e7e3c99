import icons { Icon }
import widgets/toasts
import ./art/backdrop { Backdrop }
import ./board { Board }
import ./chronicle { Chronicle }
import ./festival
import ./hand { Hand }
import ./inspector { Inspector }
import ./session

view Page() {
  <div class="page light" class.night={session.is_night}>
    <Backdrop/>
    <header class="masthead"><h1>"The Teakettle Village"</h1></header>
    <main class="game">
      <div class="stage"><Board/></div>
      <div class="tray">
        if session.is_night {
          <festival.Nightfall/>
        } else {
          <Hand/>
        }
        <button disabled={not session.play.can_undo()} on.click={session.undo()}>
          <Icon name={icons.undo_2}/>
          "Undo"
        </button>
      </div>
      <aside class="journal"><festival.Story/><Inspector/><Chronicle/></aside>
    </main>
    <toasts.ToastList/>
  </div>
}
