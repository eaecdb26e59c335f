// This many block numbers in a row.
pub fn run_of(count: Size, from: Size = 0) -> List<Size> {
  List.filled_by(count, at => Size(from + at))
}
