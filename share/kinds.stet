// The kinds of gear. Each has its own drawing, and its own filter on the board.
pub table Kind | label: Str {
  carrying     | "Slings"
  bathing      | "Bath time"
  sleeping     | "Sleep"
  seats        | "Bouncers"
  wheels       | "Prams"
  feeding      | "Feeding"
  clothes      | "Clothes"
  play         | "Toys & more"
}
