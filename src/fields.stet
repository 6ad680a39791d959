// The fields that a search can name. The solid GM and KG are left out on purpose, so that nothing
// can be tested against them.
import decimal { Unbounded }
import filters
import ./moments { Item }
import ./stability { Figures, has_every_lcg, has_every_vcg }
import ./units { Metres, TonneMetres, Tonnes }

pub type Field =
  | name
  | displacement
  | deadweight
  | cargo
  | ballast
  | fuel
  | draft
  | draft_fwd
  | draft_aft
  | draft_max
  | trim
  | lcg
  | kg_corrected
  | gm_corrected
  | free_surface_moment
  | free_surface_correction
  | slack_tanks
  | distance
  | tonnes_apart

// A booklet names a field by the same words as a search.
pub Field is Shown, FromText {
  misfit = "must be a field that a search can name, such as trim or gm"

  fn text(self) -> Text { @name }
  fn read(text: Str) -> Field? { find(text) }
}

// Something is wrong with what the user typed.
pub data Mistake { message: Text }

pub fn find(word: Str) -> Field? {
  // A field is found by its name, in either case, and the short names mean the corrected figures.
  claim every field: Field {
    (result == field)
      == (word.lower_ascii() == field.name
        or word.lower_ascii() == "gm" and field is :gm_corrected
        or word.lower_ascii() == "kg" and field is :kg_corrected)
  }

  // No word reaches the solid figures.
  claim if word.lower_ascii() == "gm_solid" or word.lower_ascii() == "kg_solid" { result is none }

  match word.lower_ascii() {
    "gm" => :gm_corrected
    "kg" => :kg_corrected
    lower => Field.from_name(lower)
  }
}

pub fn named(word: Str) -> Field fails Mistake {
  claim if find(word) is some(field) { succeeds and result == field } else { fails }

  if find(word) is some(field) { return field }
  if word.lower_ascii() is "gm_solid" | "kg_solid" {
    fail Mistake { message: "{word} can't be used: a search always tests the corrected values" }
  }

  all = Field.all.map(field => field.name).join(", ")
  fail Mistake { message: "there's no field named \"{word}\". The fields are {all}" }
}

pub fn Field.is_text(self) -> Bool { self is :name }
pub fn Field.needs_plan(self) -> Bool { self is :distance | :tonnes_apart }

pub type Reading = text(Text) | length(Metres) | weight(Tonnes) | moment(TonneMetres) | count(Int)

// Returns none if the condition lacks this field.
pub fn Field.read(self, figures: Figures) -> Reading? {
  // A condition lacks GM or KG only if a figure that it comes from is missing.
  claim if self is :gm_corrected {
    (result is none) == (figures.km is none or figures.kg_solid is none)
  }

  claim if self is :kg_corrected { (result is none) == (figures.kg_solid is none) }

  // The GM and KG that a search sees have the free-surface correction in them.
  claim if self is :gm_corrected and result is some(reading) {
    reading is :length(gm)
      and figures.km is some(km)
      and figures.kg_solid is some(kg)
      and gm == km - kg - figures.free_surface_correction
  }

  claim if self is :kg_corrected and result is some(reading) {
    reading is :length(corrected)
      and figures.kg_solid is some(kg)
      and corrected == kg + figures.free_surface_correction
  }

  // The drafts at the ends and the trim all come from one waterline, with trim by the stern
  // positive.
  claim if figures.waterline is some(ends) {
    match self {
      :draft_fwd => result == Reading.length(ends.forward)
      :draft_aft => result == Reading.length(ends.aft)
      :draft_max => result == Reading.length(max(ends.aft, ends.forward))
      :trim => result is some(:length(trim)) and trim == ends.aft - ends.forward
      else => true
    }
  }

  match self {
    :name => :text(figures.name)
    :displacement => :weight(figures.displacement)
    :deadweight => :weight(figures.deadweight)
    :cargo => :weight(figures.cargo)
    :ballast => :weight(figures.ballast)
    :fuel => :weight(figures.fuel)
    :draft => :length(try figures.draft)
    :draft_fwd => :length(try figures.waterline?.forward)
    :draft_aft => :length(try figures.waterline?.aft)
    :draft_max => :length(try figures.waterline.map(ends => max(ends.forward, ends.aft)))
    :trim => :length(try figures.waterline?.trim())
    :lcg => :length(try figures.lcg)
    :kg_corrected => :length(try figures.kg_corrected())
    :gm_corrected => :length(try figures.gm_corrected())
    :free_surface_moment => :moment(figures.free_surface_moment)
    :free_surface_correction => :length(figures.free_surface_correction)
    :slack_tanks => :count(figures.slack_tanks.size)
    :distance => :length(try (try figures.comparison).distance())
    :tonnes_apart => :weight(try figures.comparison?.tonnes_apart)
  }
}

// True if the booklet has all that a field is worked out from, for a condition with these items.
pub spec fn Field.is_given(self, items: [Item], is_in_table: Bool) -> Bool {
  match self {
    :draft => is_in_table
    :draft_fwd | :draft_aft | :draft_max | :trim => is_in_table and has_every_lcg(items)
    :lcg => has_every_lcg(items)
    :kg_corrected => has_every_vcg(items)
    :gm_corrected => is_in_table and has_every_vcg(items)
    :name | :displacement | :deadweight | :cargo | :ballast | :fuel => true
    :free_surface_moment | :free_surface_correction | :slack_tanks => true
    :distance | :tonnes_apart => false  // They need a plan too.
  }
}

// The value is exact, so a search tests just the figure that's printed.
pub fn Reading.value(self) -> filters.Value {
  match self {
    :text(text) => :text(text)
    :length(length) => :decimal(Unbounded.of(length))
    :weight(weight) => :decimal(Unbounded.of(weight))
    :moment(moment) => :decimal(Unbounded.of(moment))
    :count(count) => :int(count)
  }
}

pub fn Reading.printed(self) -> Text {
  match self {
    :text(text) => text
    :length(length) => "{length}"
    :weight(weight) => "{weight}"
    :moment(moment) => "{moment}"
    :count(count) => "{count}"
  }
}
