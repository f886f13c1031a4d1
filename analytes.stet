// Sets of analytes, such as those that a draw is for.

export const max_analytes = 32

// Analyte n is in the set if bit n is 1.
pub data AnalyteSet { bits: u32 = 0 }

export fn AnalyteSet.has(self, analyte: Int) -> Bool {
  0 <= analyte < max_analytes and ((@bits >> analyte) & 1) == 1
}

// Those of the first `count` analytes that pass the test.
pub inline fn AnalyteSet.of(count: Size, is_member: pure fn(Size) -> Bool) -> AnalyteSet {
  require count <= max_analytes

  var set = AnalyteSet {}
  for analyte in 0..count {
    invariant every done in 0..analyte { set.has(done) == is_member(done) }
    invariant every later in analyte..max_analytes { not set.has(later) }

    if is_member(analyte) { set.add(analyte) }
  }

  set
}

pub fn AnalyteSet.is_empty(self) -> Bool {
  claim result == every analyte in 0..max_analytes { not @has(analyte) }

  @bits == 0
}

pub fn AnalyteSet.within(self, other: AnalyteSet) -> AnalyteSet {
  claim every analyte in 0..max_analytes {
    result.has(analyte) == (@has(analyte) and other.has(analyte))
  }

  AnalyteSet { bits: @bits & other.bits }
}

pub fn AnalyteSet.without(self, other: AnalyteSet) -> AnalyteSet {
  claim every analyte in 0..max_analytes {
    result.has(analyte) == (@has(analyte) and not other.has(analyte))
  }

  AnalyteSet { bits: @bits & ~other.bits }
}

fn AnalyteSet.add(edit self, analyte: Size) {
  proved require analyte < max_analytes
  claim every other in 0..max_analytes {
    @has(other) == (other == analyte or (old self).has(other))
  }

  @bits |= u32(1) << analyte
}
