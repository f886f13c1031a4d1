// The vials on the tray, and how much each has left.

import ./analytes { AnalyteSet }

// A whole number, in a unit that the lab chooses for each analyte, such as ng/L. Noise can make a
// reading negative.
pub type Concentration = i32

// A standard or a check comes with its known concentration of each analyte.
pub type Contents =
  | empty
  // A sample comes with its order, which is the analytes that it's to be tested for. With none,
  // it's tested for all of them.
  | sample(AnalyteSet?)
  | standard(List<Concentration>)
  | check(List<Concentration>)
  | rinse
  | diluent

// It's a sample that's to be tested for this analyte, which is one of the run's.
pub fn Contents.has_ordered(self, analyte: Size) -> Bool {
  :sample(order) = self else return false
  order is not some(analytes) or analytes.has(analyte)
}

// `microliters` is what the needle can reach, so leave out the vial's dead volume.
pub data Vial { contents: Contents, microliters: u32 }

// An amount to take from one vial. Vials are numbered from 0, in the order they were given.
pub data Draw { vial: Size, microliters: u32 }

pub type Tray {
  pub readonly vials: List<Vial>,
  // No draw of diluent can be larger than this. It saves searching the tray for each sample that's
  // waiting for more than there is.
  pub readonly most_diluent: u32,
}
  claim every vial in @vials {
    vial.contents is not :diluent or vial.microliters <= @most_diluent
  }

pub fn Tray.new(vials: [Vial]) -> Tray { Tray { vials, most_diluent: most_diluent_in(vials) } }

pub fn Tray.can_supply(self, draw: Draw) -> Bool {
  @vials.get(draw.vial) is some(vial) and draw.microliters <= vial.microliters
}

// Finds the first vial of the wanted kind that has enough, so later ones serve as spares.
pub fn Tray.find(self, microliters: u32, is_wanted: pure fn(Contents) -> Bool) -> Draw? {
  vial = try @vials.find_where(each => is_wanted(each.contents) and each.microliters >= microliters)
  Draw { vial, microliters }
}

fn most_diluent_in(vials: [Vial]) -> u32 {
  claim every vial in vials { vial.contents is not :diluent or vial.microliters <= result }

  var most: u32 = 0
  for vial in vials {
    if vial.contents is :diluent { most = max(most, vial.microliters) }
  }

  most
}

pub fn Tray.withdraw(edit self, draw: Draw) {
  // **No dry vials.** This is the only function that changes a volume.
  proved require @can_supply(draw)

  @vials[draw.vial].microliters -= draw.microliters
  if @vials[draw.vial].contents is :diluent { @most_diluent = most_diluent_in(@vials) }
}
