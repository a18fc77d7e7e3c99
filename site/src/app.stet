import icons { Icon }
import widgets/dialog
import widgets/tabs
import widgets/toasts
import widgets/tooltips
import ./art/backdrop { Backdrop }
import ./board { Board }
import ./chronicle { Chronicle }
import ./festival
import ./hand { Hand }
import ./inspector { Inspector }
import ./rules/progress { Mode }
import ./sandbox
import ./session
import ./tale

view Page() {
  <div class="page light" class.night={session.is_night}>
    <Backdrop/>
    <header class="masthead">
      <h1>"The Teakettle Village"</h1>
      <tabs.Tabs
        id="modes"
        aria-label="Ways to play"
        items={Mode.all}
        selected={session.mode}
        on.select={session.switch_to(value)}
      >
        view label(mode) { {mode.label} }
      </tabs.Tabs>
    </header>
    <main>
      <tabs.Panel id="modes" class="game">
        <div class="journal"><Story/><Inspector/><Chronicle/></div>
        <div class="stage"><Board/></div>
        <Tray/>
      </tabs.Panel>
    </main>
    <dialog.ConfirmDialog/>
    <toasts.ToastList/>
    <tooltips.Tooltips/>
  </div>
}

view Story() {
  match session.play.setup {
    :tale(which) => <tale.Story tale={which}/>
    :festival(_) => <festival.Story/>
    :sandbox(number) => <sandbox.Story number={number}/>
  }
}

view Tray() {
  <div class="tray">
    if session.is_night { <Nightfall/> } else { <Hand/> }
    <button class="round" disabled={not session.play.can_undo()} on.click={session.undo()}>
      <Icon name={icons.undo_2}/>
      "Undo"
    </button>
  </div>
}

view Nightfall() {
  match session.play.setup {
    :tale(which) => <tale.Nightfall tale={which}/>
    :festival(_) => <festival.Nightfall/>
    :sandbox(_) => <sandbox.Nightfall/>
  }
}
