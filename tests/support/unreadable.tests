import walkmesh { Part }

// Opens a file that has to be refused as unreadable, and returns the line that's named.
pub fn unreadable_line(file: [u8]) -> Int? {
  _ = Part.from_stl(file, 0.0) catch :unreadable(line) { return line }
  panic("the file was accepted")
}
