// The hybrids that the player has made, and silhouettes of the rest.
import widgets/toasts
import ./art/portrait { Portrait }
import ./rules/hybrids { Hybrid }
import ./save
import ./scroll { Scroll }
import ./words

// Tells of any hybrids that have joined the `known` that the album had.
pub fn announce_finds(known: Size) {
  found =
    save.progress.album[min(known, save.progress.album.size)..].map(hybrid => "the {hybrid.title}")
  if not found.is_empty() {
    toasts.show("New in your album: {words.listed(found)}!", kind: :success)
  }
}

pub view Album(on.close) {
  <Scroll title="Album of muddles" on.close={on.close()}>
    <p>
      "You've made {save.progress.album.size} of the {Hybrid.all.size} ways to be stuck halfway."
    </p>
    <ul class="album">
      for hybrid in Hybrid.all { <Entry hybrid={hybrid}/> }
    </ul>
  </Scroll>
}

view Entry(hybrid: Hybrid) {
  live is_found = save.progress.album.has(hybrid)

  <li class.found={@is_found}>
    <Portrait piece={:tanuki(hybrid.shape())}/>
    <b>
      if @is_found { {hybrid.title} } else { "?" }
    </b>
    <small>"{words.capitalized(hybrid.first.noun)} and {hybrid.second.noun}"</small>
    if @is_found { <i>{hybrid.remark}</i> }
  </li>
}
