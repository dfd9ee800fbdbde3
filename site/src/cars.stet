// What a listing says about a car.
import json { Json }
import ./models { Model }

// The listings are a snapshot, so ages count from this year and not from the reader's clock.
pub const listing_year = 2027

pub type Year = Int where 1900 <= it <= listing_year

// This is as much as an odometer can show.
pub type Miles = Int where 0 <= it <= 999_999

// Prices are in whole dollars.
pub type Price = Int where 100 <= it <= 999_999

// The levels go from lowest to highest.
pub table Trim | label: Str {
  base         | "Base"
  comfort      | "Comfort"
  premium      | "Premium"
}

pub table Damage | label: Str           | is_serious: Bool {
  clean          | "No recorded damage" | false
  cosmetic       | "Cosmetic repair"    | false
  structural     | "Structural damage"  | true
  flood          | "Flood damage"       | true
}

// What the seller adds. No price is adjusted for it, but a buyer can leave out every listing that
// has it, which changes the estimates that those listings were part of.
pub table Remark | label: Str          | is_drawback: Bool {
  one_owner      | "One owner"         | false
  serviced       | "Service records"   | false
  must_sell      | "Moving, must sell" | false
  customized     | "Customized"        | false
  ex_rental      | "Former rental"     | true
  needs_work     | "Needs a clutch"    | true
}

pub Remark is Json

pub table Paint | color: Literal {
  white         | "#eceae4"
  silver        | "#b4bac1"
  gray          | "#6d757e"
  black         | "#33383f"
  red           | "#c2403a"
  blue          | "#3568b0"
  teal          | "#3d9296"
  green         | "#4d7a52"
  sand          | "#cdb384"
  orange        | "#e08436"
}

pub data Car {
  key id: Int,
  model: Model,
  year: Year,
  miles: Miles,
  price: Price,
  trim: Trim = :comfort,
  damage: Damage = :clean,
  remark: Remark? = none,
  paint: Paint = :silver,
}

pub fn Car.age(self) -> Int { listing_year - @year }

pub fn Car.title(self) -> Text { "{@year} {@model.label}" }
