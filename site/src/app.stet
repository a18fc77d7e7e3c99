import icons { Icon }
import widgets/dialog
import widgets/shortcuts
import widgets/tabs
import widgets/toasts
import widgets/tooltips
import ./album { Album }
import ./art/backdrop { Backdrop }
import ./board { Board }
import ./chronicle { Chronicle }
import ./festival
import ./hand { Hand }
import ./help { Help }
import ./inspector { Inspector }
import ./keys
import ./music
import ./played
import ./rules/hybrids { Hybrid }
import ./rules/progress { Mode }
import ./sandbox
import ./save
import ./session
import ./shown
import ./speaker { BrowserSpeaker, Speaker }
import ./tale

with Speaker = BrowserSpeaker {}

type Reading = nothing | album | help

var reading = Reading.nothing
var listener = shortcuts.Listener()

fn press(event: KeyEvent) {
  shortcut = @listener.press(event, keys.commands) else return
  match shortcut {
    :next_tile => hand.pick_next()
    :undo => session.undo()
    :help => @reading = :help
  }
}

fn switch_to(mode: Mode) {
  session.switch_to(mode)
  if mode == :tales { tale.show_from_top() }
}

view Page() {
  <div class="page light" class.night={shown.is_night} on.keydown={press(event)}>
    <Backdrop/>
    <Masthead/>
    <main>
      <tabs.Panel id="modes" class="game">
        <div class="journal"><Story/><Inspector/><Chronicle/></div>
        <div class="stage"><Board/></div>
        <Tray/>
      </tabs.Panel>
    </main>
    if @reading == :album { <Album on.close={@reading = :nothing}/> }
    if @reading == :help { <Help on.close={@reading = :nothing}/> }
    <dialog.ConfirmDialog/>
    <toasts.ToastList/>
    <tooltips.Tooltips/>
  </div>
}

view Masthead() {
  <header class="masthead">
    <h1>"The Teakettle Village"</h1>
    <tabs.Tabs
      id="modes"
      aria-label="Ways to play"
      items={Mode.all}
      selected={played.mode}
      on.select={switch_to(value)}
    >
      view label(mode) { {mode.label} }
    </tabs.Tabs>
    <div class="tools">
      <button class="round" aria-label="Album" on.click={@reading = :album}>
        <Icon name={icons.book_open}/>
        <span>"Album {save.progress.album.size}/{Hybrid.all.size}"</span>
      </button>
      <button class="round" aria-label="How to play" on.click={@reading = :help}>
        <Icon name={icons.circle_question_mark}/>
        <span>"How to play"</span>
      </button>
      <button
        class="round icon"
        aria-label="Sound"
        aria-pressed={not music.is_muted}
        data-tip="Sound"
        on.click={music.toggle()}
      >
        <Icon name={if music.is_muted { icons.volume_x } else { icons.volume_2 }}/>
      </button>
    </div>
  </header>
}

view Story() {
  match played.setup {
    :tale(which) => <tale.Story tale={which}/>
    :festival(number) => <festival.Story number={number}/>
    :sandbox(number) | :carried(number, _) => <sandbox.Story number={number}/>
  }
}

view Tray() {
  <div class="tray">
    if shown.is_night { <Nightfall/> } else { <Hand/> }
    <button class="round" disabled={not played.play.can_undo()} on.click={session.undo()}>
      <Icon name={icons.undo_2}/>
      "Undo"
    </button>
  </div>
}

view Nightfall() {
  match played.setup {
    :tale(which) => <tale.Nightfall tale={which}/>
    :festival(number) => <festival.Nightfall number={number}/>
    :sandbox(_) | :carried(_, _) => <sandbox.Nightfall/>
  }
}
