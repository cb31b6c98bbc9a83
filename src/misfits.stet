// The ways that a file can fail to fit its layout.

pub type Misfit =
  | field_outside_file(at: Int)
  | no_room_for_records
  | table_too_large(count: u64)
  | table_not_found
  | table_uncertain(starts: List<Size>)

pub Misfit is Shown {
  fn text(self) -> Text {
    match self {
      :field_outside_file(at) => "the file is too short for the field at {at}"
      :no_room_for_records => "the file is shorter than area_start and file_trailer together"
      :table_too_large(count) => "the file is too short for a table of {count} links"
      :table_not_found => "the table of links isn't where the layout says"
      :table_uncertain(starts) => "the table of links may be at any of {starts}: choose one by `at`"
    }
  }
}
