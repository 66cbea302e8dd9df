// Lists whose memory is all resident from the start.

// Returns `size` copies of a value, and writes every one. `List.filled` doesn't write a long list
// of zeros, so the system would only supply each page when it was first used.
pub fn filled<T: Copy>(size: Size, value: T) -> List<T> {
  claim identical(result, List.filled(size, value))

  List.filled_by(size, _ => value)
}
