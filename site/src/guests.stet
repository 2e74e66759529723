// The people at the dance.

// A couple dresses in one color and wears one emblem, which gives it its name here.
pub table Couple | lead_name: Str | follow_name: Str {
  star           | "Ned"          | "Ada"
  heart          | "Tom"          | "Rose"
  sun            | "Kit"          | "Goldie"
  leaf           | "Robin"        | "Ivy"
  moon           | "Jasper"       | "Luna"
  drop           | "Finn"         | "Pearl"
}

// Villagers have no partner, and only fill the rings. They're numbered to tell them apart.
pub type Dancer = clumsy | lead(Couple) | follow(Couple) | villager(Int)

pub fn Dancer.name(self) -> Text {
  match self {
    :clumsy => "Barnaby"
    :lead(couple) => couple.lead_name
    :follow(couple) => couple.follow_name
    :villager(number) => "Villager {number}"
  }
}

pub fn Dancer.couple(self) -> Couple? {
  match self {
    :lead(couple) | :follow(couple) => couple
    :clumsy | :villager(_) => none
  }
}
