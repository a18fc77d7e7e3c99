import ./art/backdrop { Backdrop }
import ./board { Board }
import ./rules/fox
import ./rules/valley

view Page() {
  <main class="page">
    <Backdrop/>
    <Board land={fox.play_out(valley.festival(1)).village.land}/>
  </main>
}
