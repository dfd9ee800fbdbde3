// The makes and models on sale. All of them are made up.

pub table Body | label: Str {
  hatchback    | "Hatchback"
  sedan        | "Sedan"
  wagon        | "Wagon"
  suv          | "SUV"
  pickup       | "Pickup"
  coupe        | "Coupe"
}

pub table Model | label: Str       | body: Body {
  pip           | "Arlo Pip"       | :hatchback
  finch         | "Kessa Finch"    | :hatchback
  gira          | "Ventori Gira"   | :hatchback
  meridian      | "Arlo Meridian"  | :sedan
  heron         | "Kessa Heron"    | :sedan
  saga          | "Norvik Saga"    | :sedan
  fjord         | "Norvik Fjord"   | :wagon
  harvest       | "Arlo Harvest"   | :wagon
  osprey        | "Kessa Osprey"   | :suv
  ridge         | "Dunmore Ridge"  | :suv
  tind          | "Norvik Tind"    | :suv
  drover        | "Dunmore Drover" | :pickup
  anvil         | "Dunmore Anvil"  | :pickup
  merlin        | "Kessa Merlin"   | :coupe
  lampo         | "Ventori Lampo"  | :coupe
}
