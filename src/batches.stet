// Batches of split wood, each with its own conversion factors and drying months.
import time { Date }
import ./measures { Amount, Factor, Measure, Solid, from_solid }

pub type Centimetres = Int where it >= 1

// What the owner's figures and the customers' orders go by.
pub data Kind { species: Text, length: Centimetres }

pub Kind is Shown {
  fn text(self) -> Text { "{@species} {@length}cm" }
}

// With these two limits, a batch is always dry before the calendar ends in 9999.
pub type Months = Int where 0 <= it <= 1200
pub type SplitDate = Date where it.year < 9900

pub type Figure = factor(Measure, Factor) | drying(Months)
pub data Figures { factors: Map<Measure, Factor> = Map(), drying_months: Months? = none }

fn Figures.set(edit self, figure: Figure) {
  match figure {
    :factor(measure, factor) => @factors[measure] = factor
    :drying(months) => @drying_months = months
  }
}

// Returns none if there's no factor for this measure.
pub fn Figures.factor(self, measure: Measure) -> Factor? {
  if measure is :solid { 1 } else { @factors.get(measure) }
}

// Returns when wood that was split on this day is dry, or none if there are no drying months.
pub fn Figures.dry_on(self, split_on: SplitDate) -> Date? {
  split_on.plus_months(try @drying_months)
}

pub fn Figures.lacks(self, figure: Figure) -> Bool {
  claim if figure is :factor(measure, _) {
    result == (@factors.get(measure) is none)
  } else {
    result == (@drying_months is none)
  }

  match figure {
    :factor(measure, _) => not @factors.has(measure)
    :drying(_) => @drying_months is none
  }
}

// Whether `after` is `before` with this one figure set. It doesn't call `set`, which it checks.
pub spec fn is_set(before: Figures, after: Figures, figure: Figure) -> Bool {
  match figure {
    :factor(measure, factor) => after.drying_months == before.drying_months
      and every other: Measure {
        after.factors.get(other)
          == if other == measure { factor } else { before.factors.get(other) }
      }
    :drying(months) => after.drying_months == months and identical(after.factors, before.factors)
  }
}

pub data Batch { name: Text, kind: Kind, split_on: SplitDate, figures: Figures }

// Returns none if the batch has no factor for this measure.
pub fn Batch.factor(self, measure: Measure) -> Factor? {
  claim if measure is :solid { result == 1 } else { result == @figures.factors.get(measure) }

  @figures.factor(measure)
}

// Returns what this much of the batch's wood makes in a measure, or none if it has no such factor.
pub fn Batch.convert(self, wood: Solid, measure: Measure) -> Amount? {
  require wood >= 0
  claim (result is none) == (measure is not :solid and not @figures.factors.has(measure))
  claim if result is some(amount) and @factor(measure) is some(factor) {
    amount == from_solid(wood, measure, factor)
  }

  from_solid(wood, measure, try @factor(measure))
}

// Returns none if the batch has no drying months.
pub fn Batch.dry_on(self) -> Date? {
  claim (result is none) == (@figures.drying_months is none)
  claim if result is some(date) and @figures.drying_months is some(months) {
    (date.year - @split_on.year) * 12 + date.month - @split_on.month == months
      and date.day == min(@split_on.day, time.days_in_month(date.year, date.month))
  }

  @figures.dry_on(@split_on)
}

pub fn Batch.is_dry(self, date: Date) -> Bool {
  // The claims about deliveries, orders and stock all rest on this, so it's tied to the calendar.
  claim if @figures.drying_months is some(months) {
    passed = (date.year - @split_on.year) * 12 + date.month - @split_on.month
    due_day = min(@split_on.day, time.days_in_month(date.year, date.month))
    result == (passed > months or (passed == months and date.day >= due_day))
  } else {
    not result
  }

  @dry_on() is some(dry_on) and dry_on.day_number() <= date.day_number()
}

// Counts whole months as `dry_on` does, so 31 March to 30 September is six. `Date.months_until`
// would say five.
pub fn Batch.months_dried(self, date: Date) -> Int {
  months = @split_on.year_month().months_until(date.year_month())
  if date.day < date.with_day(@split_on.day).day { months - 1 } else { months }
}

pub type Batches {
  // The figures that the next batch of each kind will start with.
  pub readonly standards: Map<Kind, Figures> = Map(),
  pub readonly by_name: Map<Text, Batch> = Map(),
}
  claim every name, batch in @by_name { batch.name == name }

pub fn Batches.new() -> Batches { Batches {} }

pub fn Batches.start(edit self, name: Str, kind: Kind, split_on: SplitDate) {
  require not @by_name.has(name)

  // It gets the figures of its own species and length, or none at all.
  claim @by_name.get(name) is some(batch)
    and batch.kind == kind
    and identical(batch.figures, @standards.get(kind) else Figures {})

  claim every other: Text {
    other == name or identical(@by_name.get(other), (old @by_name).get(other))
  }

  @by_name[name] = Batch { name, kind, split_on, figures: @standards.get(kind) else Figures {} }
}

// Sets a figure for later batches of this kind, and for earlier ones that were still without it.
pub fn Batches.set_standard(edit self, kind: Kind, figure: Figure) {
  claim @standards.get(kind) is some(now)
    and is_set((old @standards).get(kind) else Figures {}, now, figure)

  // No other species or length gets the figure.
  claim every other: Kind {
    other == kind or identical(@standards.get(other), (old @standards).get(other))
  }

  // A batch of another kind, or with such a figure of its own, is left alone.
  claim every name, batch in old @by_name {
    if batch.kind != kind or not batch.figures.lacks(figure) {
      @by_name.get(name) is some(now) and identical(now, batch)
    }
  }

  // The others of this kind get the figure.
  claim every name, batch in old @by_name {
    if batch.kind == kind and batch.figures.lacks(figure) {
      @by_name.get(name) is some(now) and is_set(batch.figures, now.figures, figure)
    }
  }

  @standards.get_or_insert(kind, Figures {}).set(figure)
  for _, edit batch in @by_name {
    if batch.kind == kind and batch.figures.lacks(figure) { batch.figures.set(figure) }
  }
}

// Sets a figure for one batch.
pub fn Batches.set_own(edit self, name: Str, figure: Figure) {
  require @by_name.has(name)
  claim is_set((old @by_name)[name].figures, @by_name[name].figures, figure)
  claim identical(@standards, old @standards)
  claim every other: Text {
    other == name or identical(@by_name.get(other), (old @by_name).get(other))
  }

  @by_name[name].figures.set(figure)
}
