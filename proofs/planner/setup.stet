// What the planner learns from the tray when it's made, which stays true as the vials are drawn on.

part of planner

// `standards` has each of the tray's standards once, weakest first.
pub spec fn Planner.lists_standards_of(self, loaded: [Vial]) -> Bool {
  are_standards_of(@standards, loaded) and every i in 1..@standards.size {
    rules.may_come_before(@standards[i - 1].known, @standards[i].known, loaded)
  }
}

spec fn are_standards_of(standards: [Standard], loaded: [Vial]) -> Bool {
  standards.size == loaded.count(vial => vial.contents is :standard(_))
    and (every i in 0..standards.size {
      every j in 0..i { standards[i].vial != standards[j].vial }
    })
    and (every each in standards {
      each.vial < loaded.size and loaded[each.vial].contents == :standard(each.known)
    })
    and every vial in 0..loaded.size {
      if loaded[vial].contents is :standard(_) {
        any each in standards { each.vial == vial }
      }
    }
}

// Of two standards that don't cross, the one that has no more in all has no more of any analyte.
proof fn less_in_all_is_weaker(one: [Concentration], other: [Concentration]) {
  require rules.is_no_stronger(other, one) or rules.is_no_stronger(one, other)
  require one.sum(level => i128(level)) <= other.sum(level => i128(level))
  claim rules.is_no_stronger(one, other)

  if rules.is_no_stronger(one, other) { return }
  last = one.size - 1
  less_in_all_is_weaker(one[..last], other[..last])
}

spec fn Planner.knows_what_was_ordered(self, vials: [Vial]) -> Bool {
  every analyte in 0..@worklists.size {
    @ordered.has(analyte) == rules.is_ordered_by_any(vials, analyte)
  }
}

spec fn Planner.has_a_worklist_each(self) -> Bool {
  rules.is_sound_method(@method) and @worklists.size == @method.analytes.size
}

// Nothing that the planner looks up on this tray is missing.
pub spec fn Planner.is_made_for(self, vials: [Vial]) -> Bool {
  @has_a_worklist_each()
    and @stage.standards_done() < @standards.size
    and (every analyte in @worklists.size..max_analytes { not @followed.has(analyte) })
    and (every analyte in 0..max_analytes { not @followed.has(analyte) or @ordered.has(analyte) })
    and @samples.vial_count() == vials.size
    and every list in @worklists { list.is_made_for(vials) }
}

pub spec fn Planner.is_new(self, vials: [Vial]) -> Bool {
  @is_made_for(vials)
    and @lists_standards_of(vials)
    and @knows_what_was_ordered(vials)
    and @tracks_stock(vials, none)
    and @stage is :calibration_due
    and @calibrations == 0
    and @batch_size == 0
    and @rinses_in_a_row == 0
    and @samples.is_new()
    and every analyte, list in @worklists {
      list.is_new() and list.knows_who_ordered(vials, analyte)
    }
}

pub spec fn has_same_contents(left: [Vial], loaded: [Vial]) -> Bool {
  left.size == loaded.size
    and every vial in 0..left.size { left[vial].contents == loaded[vial].contents }
}

proof fn orders_stay(loaded: [Vial], left: [Vial]) {
  require has_same_contents(left, loaded)
  claim every analyte: Int {
    rules.is_ordered_by_any(left, analyte) == rules.is_ordered_by_any(loaded, analyte)
  }
}
