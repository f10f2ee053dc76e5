// The odds of each level of weekly demand, written as in 4:25,8:50,12:25.

pub type Hundredths = Decimal(2)
pub type Percent = Hundredths where 0 <= it <= 100
pub type Wanted = Int where 0 <= it <= 1_000_000

pub data Level { wedges: Wanted, percent: Percent }

pub fn Level.chance(self) -> F64 { F64(@percent.units) / 10_000.0 }

pub type Demand { pub readonly levels: List<Level> }
  claim @levels.sum(level => level.percent.units) == 10_000

Demand is Shown {
  fn text(self) -> Text {
    @levels.map(level => "{level.wedges}:{level.percent}").join(",")
  }
}

pub Demand is FromText {
  misfit = "must list WEDGES:PERCENT, adding up to 100, as in 4:25,8:50,12:25"

  fn read(text: Str) -> Demand? {
    var levels = List<Level>()
    for part in text.split(',') { levels.push(try read_level(part)) }
    Demand.of(levels)
  }
}

// Returns none unless the percentages add up to exactly 100, and no level is listed twice.
pub fn Demand.of(levels: [Level]) -> Demand? {
  if Set.of(levels.map(level => level.wedges)).size < levels.size { return none }
  if levels.sum(level => level.percent.units) != 10_000 { return none }
  Demand { levels: levels.filter(level => level.percent > 0) }
}

fn read_level(text: Str) -> Level? {
  (wedges, some(percent)) = text.cut(':') else return none
  Level {
    wedges: try Wanted.of(try wedges.trim().to_int()),
    percent: try Percent.of(try Hundredths.read(percent.trim().trim_suffix("%"))),
  }
}
