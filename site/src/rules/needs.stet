// What each piece needs from its neighbors, what it asks a tanuki for, and how happy it is.
import ./forms { Form, is_in_order }
import ./grid { Spot }
import ./land { Land, Piece, Plot }

// What a form needs next door, starting with what it wants most.
pub fn usual_needs(form: Form) -> List<Form> {
  match form {
    :house => [:kettle, :well, :shrine]
    :kettle => [:well, :house, :lantern]
    :shrine => [:house, :lantern]
    :bridge => [:lantern]
    :well | :lantern => []
  }
}

// These are the places that people walk to.
pub fn needs_crossing(form: Form) -> Bool { form is :house | :kettle | :shrine }

// A tanuki in disguise lives the part, so it has the needs of its form. That's how one change
// leads to the next. A guest needs the two halves of its hybrid, wherever it sits.
pub fn needs_at(land: Land, spot: Spot) -> List<Form> {
  spec is_by_stream = any other in grid.neighbors(spot) { land[other].ground == :stream }
  claim match land[spot].form() {
    some(form) if is_by_stream and needs_crossing(form) =>
      result == [Form.bridge] + usual_needs(form)
    some(form) => result == usual_needs(form)
    none if land[spot].piece is some(:guest(guest)) =>
      result == [guest.seeks.first, guest.seeks.second] and is_in_order(result)
    none => result.is_empty()
  }

  if land[spot].piece is some(:guest(guest)) { return guest.seeks.shape() }
  form = land[spot].form() else return []
  is_on_bank = grid.neighbors(spot).any(other => land[other].ground == :stream)
  if is_on_bank and needs_crossing(form) { return [Form.bridge] + usual_needs(form) }
  usual_needs(form)
}

// How well a job is done, and the joy that brings to a neighbor who needs it.
pub table Service | joy: Int {
  lacking         | 0
  badly           | 1
  well            | 3
}

pub spec fn passes_for(plot: Plot, form: Form) -> Bool {
  plot.piece == Piece.building(form) or plot.piece == Piece.tanuki([form])
}

pub spec fn is_partly(plot: Plot, form: Form) -> Bool {
  plot.piece is some(:tanuki(shape)) and shape.size > 1 and shape.has(form)
}

// A need brings 3 joy if it's met, and 1 if only hybrids meet it.
pub spec fn joy_from(land: Land, spot: Spot, need: Form) -> Int {
  if any other in grid.neighbors(spot) { passes_for(land[other], need) } { return 3 }
  if any other in grid.neighbors(spot) { is_partly(land[other], need) } { 1 } else { 0 }
}

pub fn service_of(plot: Plot, form: Form) -> Service {
  // A hybrid does each of its jobs, and does it badly.
  claim if plot.piece is some(:tanuki(shape)) and shape.size > 1 {
    result == if shape.has(form) { Service.badly } else { Service.lacking }
  }

  // Only the thing itself, or a whole disguise, does a job well.
  claim (result == :well) == passes_for(plot, form)
  claim (result == :badly) == is_partly(plot, form)

  if plot.form() == form { return :well }
  if plot.piece is some(:tanuki(shape)) and shape.has(form) { :badly } else { :lacking }
}

// The best that any neighbor does, so two bad jobs don't add up to a good one.
pub fn service_at(land: Land, spot: Spot, form: Form) -> Service {
  claim result.joy == joy_from(land, spot, form)

  var best = Service.lacking
  for other in grid.neighbors(spot) {
    service = service_of(land[other], form)
    if service.joy > best.joy { best = service }
  }

  best
}

// The first need of this piece that no neighbor meets well.
pub fn wish_at(land: Land, spot: Spot) -> Form? {
  spec wants = needs_at(land, spot)
  claim (result is none) == every need in wants { joy_from(land, spot, need) == 3 }
  claim every at, need in wants {
    if joy_from(land, spot, need) < 3
        and every earlier in wants[..at] { joy_from(land, spot, earlier) == 3 } {
      result == need
    }
  }

  needs_at(land, spot).first_where(form => service_at(land, spot, form) != :well)
}

// Whether a neighbor other than this tanuki passes for the form.
pub spec fn has_elsewhere(land: Land, from: Spot, tanuki: Spot, form: Form) -> Bool {
  any other in grid.neighbors(from) { other != tanuki and land[other].form() == form }
}

// What a piece asks of the tanuki next door: the first need that nobody else meets well. If the
// tanuki itself counted, it would lose its job by doing it.
pub fn request(land: Land, from: Spot, tanuki: Spot) -> Form? {
  // Whoever lacks something asks, and asks for the first thing that they lack.
  spec wants = needs_at(land, from)
  claim (result is none) == every need in wants { has_elsewhere(land, from, tanuki, need) }
  claim every at, need in wants {
    if not has_elsewhere(land, from, tanuki, need)
        and every earlier in wants[..at] { has_elsewhere(land, from, tanuki, earlier) } {
      result == need
    }
  }

  // Nobody asks for a thing that they don't need, or that they already have from someone else.
  claim if result is some(form) {
    needs_at(land, from).has(form)
      and every other in grid.neighbors(from) { other == tanuki or land[other].form() != form }
  }

  needs_at(land, from).first_where(
    form => not grid.neighbors(from).any(other => other != tanuki and land[other].form() == form)
  )
}

// Each neighbor has one vote at most.
pub fn votes(land: Land, tanuki: Spot) -> List<Form> {
  claim every form: Form {
    result.count(vote => vote == form)
      == grid.neighbors(tanuki).count(from => request(land, from, tanuki) == form)
  }

  grid.neighbors(tanuki).filter_map(from => request(land, from, tanuki))
}

pub fn joy_at(land: Land, spot: Spot) -> Int {
  claim result == needs_at(land, spot).sum(need => joy_from(land, spot, need))
  claim 0 <= result <= 12
  claim never panics

  needs_at(land, spot).sum(form => service_at(land, spot, form).joy)
}

pub fn total_joy(land: Land) -> Int {
  claim never panics
  claim result
    == grid.all_spots.sum(spot => needs_at(land, spot).sum(need => joy_from(land, spot, need)))

  grid.all_spots.sum(spot => joy_at(land, spot))
}
