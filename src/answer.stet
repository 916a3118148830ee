// What a search found, in one form for a plain list and for a layout.
import ./geometry { Distance }
import ./plan { Plan }
import ./search { Placement }
import ./spacing { Spacing }

pub type Kind = list | layout(gap: Distance, has_room_for_more: Bool)

pub data Answer { placements: List<Placement>, margin: Distance, kind: Kind }

// What the result at this index had to keep. Only in a layout do the earlier ones count.
pub fn Answer.spacing_at(self, index: Int) -> Spacing {
  require 0 <= index < @placements.size

  match @kind {
    :list => Spacing { margin: @margin }
    :layout(gap, _) => Spacing { margin: @margin, gap, earlier: @placements[..index] }
  }
}

pub spec fn Answer.has_spaces_in(self, plan: Plan) -> Bool {
  every index, placement in @placements { @spacing_at(index).has_space(plan, placement.space) }
}
