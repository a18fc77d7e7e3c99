// Every way for a tanuki to be stuck between two forms, as the villagers know it.
import json { Json }
import ./forms { Form, Shape }

pub table Hybrid | first: Form | second: Form | title: Str         | remark: Str {
  house_kettle   | :house      | :kettle      | "Steamhouse"       | "The roof whistles."
  house_well     | :house      | :well        | "Damp Cottage"     | "Mind the floor."
  house_bridge   | :house      | :bridge      | "Thoroughfare"     | "Strangers cross the bedroom."
  house_lantern  | :house      | :lantern     | "Lighthouse"       | "Nobody in it can sleep."
  house_shrine   | :house      | :shrine      | "God's Spare Room" | "Prayers are heard through the wall."
  kettle_well    | :kettle     | :well        | "Lukewarm Spring"  | "Too hot to drink, too cold for tea."
  kettle_bridge  | :kettle     | :bridge      | "Kettlebridge"     | "Cross quickly, before it boils."
  kettle_lantern | :kettle     | :lantern     | "Foglamp"          | "It lights up its own steam."
  kettle_shrine  | :kettle     | :shrine      | "Holy Teapot"      | "Blessings take four minutes."
  well_bridge    | :well       | :bridge      | "Pitfall"          | "It gets you halfway, then down."
  well_lantern   | :well       | :lantern     | "Wet Wick"         | "It keeps putting itself out."
  well_shrine    | :well       | :shrine      | "Wishy-Washy Well" | "Your wish may be granted, sort of."
  bridge_lantern | :bridge     | :lantern     | "Paper Span"       | "Lovely, but don't step on it."
  bridge_shrine  | :bridge     | :shrine      | "Leap of Faith"    | "Pray first."
  lantern_shrine | :lantern    | :shrine      | "Dim Spirit"       | "It offers very slight enlightenment."
}

pub Hybrid is Json

pub fn Hybrid.shape(self) -> Shape { [@first, @second] }

pub fn hybrid_of(shape: Shape) -> Hybrid? {
  Hybrid.all.first_where(hybrid => hybrid.shape() == shape)
}
