import json { Json }

// Everyone who might be staying the night. No two share an initial, since that's the monogram on
// their robe and the key that places them.
pub table Guest | title: Str {
  ada           | "Ada"
  basil         | "Basil"
  cleo          | "Cleo"
  dev           | "Dev"
  edith         | "Edith"
  felix         | "Felix"
  gus           | "Gus"
  hana          | "Hana"
  ivo           | "Ivo"
  june          | "June"
  kofi          | "Kofi"
  lulu          | "Lulu"
}

pub Guest is Json

pub fn Guest.initial(self) -> Text { @title.first_bytes(1) }
