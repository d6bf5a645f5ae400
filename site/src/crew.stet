// The people in the story: forty carriers, and five who take turns at shouting.

pub const crew_size = 40

// The number that a carrier wears all day, wherever they stand.
pub type Bib = Int where 1 <= it <= crew_size

// Where a carrier stands in the dragon, counting from the tail.
pub type Place = Int where 0 <= it < crew_size

// Every bib stands somewhere, and none stands in two places.
pub spec fn is_whole_crew(line_up: [Bib; crew_size]) -> Bool {
  (every bib in 1..=crew_size { line_up.has(bib) }) and line_up.all_distinct(bib => bib)
}

pub fn in_bib_order() -> [Bib; crew_size] {
  claim is_whole_crew(result)

  var line_up: [Bib; crew_size] = [1; crew_size]
  for place in 0..crew_size { line_up[place] = place + 1 }
  prove every bib in 1..=crew_size { line_up.has(bib) } by { prove line_up[bib - 1] == bib }
  line_up
}

// `dither` is how many milliseconds pass between seeing that it's time to stop and saying so.
pub table Shouter | title: Str         | in_passing: Str    | dither: u16 | cry: Str {
  mayor           | "The Mayor"        | "the Mayor"        | 700         | "I declare this dragon STOPPED!"
  vicar           | "The Vicar"        | "the Vicar"        | 500         | "Dearly beloved, STOP!"
  brown_owl       | "Brown Owl"        | "Brown Owl"        | 200         | "STOP, and fingers on lips!"
  major           | "The Major"        | "the Major"        | 0           | "Dragon, wait for it… STOP!"
  lollipop_man    | "The Lollipop Man" | "the lollipop man" | 350         | "STOP! Can't you read?"
}

const names: [Str; crew_size] = [
  "Ada Plumb", "Barry Noakes", "Cyril Thrupp", "Dot Pargeter", "Enid Okafor",
  "Frank Tibbs", "Gita Rao", "Horace Munn", "Ivy Crabtree", "Jan Kowalski",
  "Keith Dimmock", "Lil Fothergill", "Mo Siddiqui", "Norma Bunce", "Owen Pugh",
  "Pam Entwistle", "Quentin Sprake", "Rita Chung", "Stan Ollerton", "Trish Mallow",
  "Una Doyle", "Vic Scuttle", "Winnie Adjei", "Xavier Potts", "Yvonne Gedge",
  "Zac Hobday", "Agnes Twill", "Bernard Loam", "Carys Bevan", "Des Pickersgill",
  "Elsie Marrow", "Femi Coker", "Glenda Stoat", "Hari Gill", "Iris Wimbush",
  "Jock Baird", "Kitty Lam", "Len Gudgeon", "Mavis Orme", "Nigel Furbelow",
]

pub fn name_of(bib: Bib) -> Str { names[bib - 1] }

pub fn first_name_of(bib: Bib) -> Str { name_of(bib).cut(' ').0 }

// The carriers who fit all that the query gives: a bib, the start of a name or surname, or both.
pub fn search(query: Str) -> List<Bib> {
  (number, name) = split_entry(query.trim().lower_ascii())
  in_bib_order().filter(
    bib => (number is none or number == bib) and " {name_of(bib)}".lower_ascii().contains(" {name}")
  )
}

// The paper prints a carrier as "21", "21. una doyle", "bib 21" or "una doyle, bib 21".
fn split_entry(entry: Str) -> (Int?, Text) {
  (start, rest) = entry.cut('.')
  if start.to_int() is some(number) { return (number, (rest else "").trim()) }
  if entry.strip_prefix("bib ")?.to_int() is some(number) { return (number, "") }

  (name, digits) = entry.cut_text(", bib ")
  if digits?.to_int() is some(number) { (number, name) } else { (none, entry) }
}
