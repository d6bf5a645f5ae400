// The people in the story: forty carriers, and five who take turns at shouting.

pub const crew_size = 40

// The number that a carrier wears all day, wherever they stand.
pub type Bib = Int where 1 <= it <= crew_size

// Where a carrier stands in the dragon, counting from the tail.
pub type Place = Int where 0 <= it < crew_size

// Every bib stands somewhere, and none stands in two places.
pub spec fn is_whole_crew(line_up: [Bib; crew_size]) -> Bool {
  (every bib in 1..=crew_size { line_up.has(bib) }) and line_up.all_distinct(bib => bib)
}

pub fn in_bib_order() -> [Bib; crew_size] {
  claim is_whole_crew(result)

  var line_up: [Bib; crew_size] = [1; crew_size]
  for place in 0..crew_size { line_up[place] = place + 1 }
  prove every bib in 1..=crew_size { line_up.has(bib) } by { prove line_up[bib - 1] == bib }
  line_up
}

// `dither` is how many milliseconds pass between seeing that it's time to stop and saying so.
pub table Shouter | title: Str         | in_passing: Str    | dither: u16 | cry: Str {
  mayor           | "The Mayor"        | "the Mayor"        | 700         | "I declare this dragon STOPPED!"
  vicar           | "The Vicar"        | "the Vicar"        | 500         | "Dearly beloved, STOP!"
  brown_owl       | "Brown Owl"        | "Brown Owl"        | 200         | "STOP, and fingers on lips!"
  major           | "The Major"        | "the Major"        | 0           | "Dragon, wait for it… STOP!"
  lollipop_man    | "The Lollipop Man" | "the lollipop man" | 350         | "STOP! Can't you read?"
}

const names: [Str; crew_size] = [
  "Ada Plumb", "Barry Noakes", "Cyril Thrupp", "Dot Pargeter", "Enid Okafor",
  "Frank Tibbs", "Gita Rao", "Horace Munn", "Ivy Crabtree", "Jan Kowalski",
  "Keith Dimmock", "Lil Fothergill", "Mo Siddiqui", "Norma Bunce", "Owen Pugh",
  "Pam Entwistle", "Quentin Sprake", "Rita Chung", "Stan Ollerton", "Trish Mallow",
  "Una Doyle", "Vic Scuttle", "Winnie Adjei", "Xavier Potts", "Yvonne Gedge",
  "Zac Hobday", "Agnes Twill", "Bernard Loam", "Carys Bevan", "Des Pickersgill",
  "Elsie Marrow", "Femi Coker", "Glenda Stoat", "Hari Gill", "Iris Wimbush",
  "Jock Baird", "Kitty Lam", "Len Gudgeon", "Mavis Orme", "Nigel Furbelow",
]

pub fn name_of(bib: Bib) -> Str { names[bib - 1] }

pub fn first_name_of(bib: Bib) -> Str { name_of(bib).cut(' ').0 }

// The carriers whose bib is this number, or whose name or surname begins with this.
pub fn search(query: Str) -> List<Bib> {
  wanted = query.trim().lower_ascii()
  var found = List<Bib>()
  for bib in 1..=crew_size {
    is_named = " {name_of(bib)}".lower_ascii().contains(" {wanted}")
    if wanted.to_int() == bib or is_named { found.push(bib) }
  }

  found
}
