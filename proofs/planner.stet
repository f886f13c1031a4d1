// What the planner's fields say about the tray and the journal. A Run keeps these true, and its
// claims about the order of the steps follow from them.

part of planner

// `standards` has each of the tray's standards once, weakest first.
pub spec fn Planner.lists_standards_of(self, loaded: [Vial]) -> Bool {
  are_standards_of(@standards, loaded)
    and every i in 1..@standards.size { @standards[i - 1].known <= @standards[i].known }
}

spec fn are_standards_of(standards: [Standard], loaded: [Vial]) -> Bool {
  standards.size == loaded.count(vial => vial.contents is :standard(_))
    and (every each in standards {
      each.vial < loaded.size and loaded[each.vial].contents == :standard(each.known)
    })
    and every vial in 0..loaded.size {
      if loaded[vial].contents is :standard(_) {
        any each in standards { each.vial == vial }
      }
    }
}
