// How the circus is doing, on three gauges.

pub const top_level = 20

// The season is a triumph if every gauge ends at this level or above.
pub const goal_level = 12

pub type Level = Int where 0 <= it <= top_level
pub type Shift = Int where -top_level <= it <= top_level

pub table Gauge | label: Str {
  cash          | "Cash"
  renown        | "Renown"
  spirits       | "Spirits"
}

pub data Effect { cash: Shift = 0, renown: Shift = 0, spirits: Shift = 0 }
pub data Fortunes { cash: Level, renown: Level, spirits: Level }

pub fn Effect.on(self, gauge: Gauge) -> Int {
  match gauge {
    :cash => @cash
    :renown => @renown
    :spirits => @spirits
  }
}

pub fn Effect.net(self) -> Int { @cash + @renown + @spirits }

pub fn Fortunes.level(self, gauge: Gauge) -> Int {
  match gauge {
    :cash => @cash
    :renown => @renown
    :spirits => @spirits
  }
}

pub fn Fortunes.can_afford(self, effect: Effect) -> Bool { @cash + effect.cash >= 0 }

pub fn Fortunes.after(self, effect: Effect) -> Fortunes {
  claim every gauge: Gauge {
    result.level(gauge) == max(0, min(20, @level(gauge) + effect.on(gauge)))
  }

  Fortunes {
    cash: (@cash + effect.cash).clamp(0, top_level),
    renown: (@renown + effect.renown).clamp(0, top_level),
    spirits: (@spirits + effect.spirits).clamp(0, top_level),
  }
}

// What really changed, which is less than an effect promised if a gauge was near its end.
pub fn Fortunes.change_from(self, effect: Effect) -> Effect {
  claim every gauge: Gauge {
    @level(gauge) + result.on(gauge) == @after(effect).level(gauge)
  }

  after = @after(effect)
  Effect {
    cash: after.cash - @cash,
    renown: after.renown - @renown,
    spirits: after.spirits - @spirits,
  }
}

test "a gauge stops at empty and at full" {
  fortunes = Fortunes { cash: 2, renown: 19, spirits: 7 }
  after = fortunes.after(Effect { cash: -3, renown: 4, spirits: -1 })
  expect after == Fortunes { cash: 0, renown: 20, spirits: 6 }
  expect fortunes.change_from(Effect { cash: -3, renown: 4 }) == Effect { cash: -2, renown: 1 }
}

test "the last coin can be spent, but no more" {
  fortunes = Fortunes { cash: 2, renown: 0, spirits: 0 }
  expect fortunes.can_afford(Effect { cash: -2, spirits: -5 })
  expect not fortunes.can_afford(Effect { cash: -3 })
}
