// A person's part in one studio.
pub table Role | label: Str {
  artist       | "Artist"
  assistant    | "Assistant"
  editor       | "Editor"
}

pub type Action =
  | ink
  | draw_backgrounds
  | move_deadline
  | open_chapter
  | edit_chapter
  | mark_page
  | run_studio
  | mark_artist_off
  | mark_assistants_off

// The server refuses by this table, and the page hides its buttons by it.
pub table Role.may(self, action: Action) -> Bool {
  :artist    | :ink or :open_chapter or :edit_chapter or :run_studio => true
  :artist    | :mark_page or :mark_artist_off or :mark_assistants_off => true
  :assistant | :draw_backgrounds or :mark_assistants_off => true
  :editor    | :move_deadline or :open_chapter           => true
  _          | _                                         => false
}

// The two stages of a page. The artist has one, and the assistants share the other.
pub table Side | label: Str    | worker: Str  | action: Action    | days_off_action: Action {
  inking       | "Inking"      | "Artist"     | :ink              | :mark_artist_off
  backgrounds  | "Backgrounds" | "Assistants" | :draw_backgrounds | :mark_assistants_off
}

pub fn Role.side(self) -> Side? { Side.all.first_where(side => @may(side.action)) }
