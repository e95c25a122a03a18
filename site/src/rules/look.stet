// Everything about a cow that has no bearing on her feet.
import json { Json }

pub table Coat | breed: Str {
  holstein     | "Holstein"
  ayrshire     | "Ayrshire"
  jersey       | "Jersey"
  swiss        | "Brown Swiss"
  belted       | "Dutch Belted"
  guernsey     | "Guernsey"
}

pub Coat is Json

pub const names: List<Text> = [
  "Bramble", "Buttercup", "Clover", "Damson", "Dolly", "Fern", "Hazel", "Juniper", "Mabel", "Maple",
  "Marigold", "Meg", "Myrtle", "Nettle", "Olive", "Pearl", "Poppy", "Primrose", "Rosie", "Sorrel",
  "Tansy", "Thistle", "Willow", "Winnie",
]

pub type SizePercent = Int where 88 <= it <= 110

// `markings` seeds the patches on her coat.
pub data Look { name: Text, coat: Coat, size: SizePercent = 100, markings: Int = 0 }
pub Look is Json

pub fn Look.scale(self) -> F64 { F64(@size) / 100.0 }

// The cow who shows what to look for.
pub const model = Look { name: "Clover", coat: :holstein, markings: 7 }
