import ../rules/land { Piece }
import ./buildings { Building }
import ./tanuki { Tanuki }
import ./travelers { Wayfarer }

// Only a guest can look pleased.
pub view Figure(piece: Piece, is_pleased: Bool = false) {
  match piece {
    :building(form) => <Building form={form}/>
    :tanuki(shape) => <Tanuki shape={shape}/>
    :guest(guest) => <Wayfarer
      traveler={guest.traveler}
      mood={if is_pleased { :pleased } else { :hopeful }}
    />
  }
}

// A piece by itself, to go beside the words that name it.
pub view Portrait(piece: Piece) {
  margin = if piece is :tanuki([_, ..]) { 10 } else { 0 }

  <svg
    class="portrait painted"
    viewBox="{-42 - margin / 2} {-72 - margin} {84 + margin} {82 + margin}"
    aria-hidden="true"
  >
    <Figure piece={piece}/>
  </svg>
}
