// Why the parser's claims hold.
part of fastq

// Whether `input` starts with this item, and has the line feed that ends it.
spec fn Item.starts(self, input: [u8]) -> Bool {
  opaque
  header = format.line(input, 0)
  0 < @size <= input.size and match @name_end {
    some(name_end) => header.size > 0
      and @size == format.record_end(input, 0) + 1
      and 1 < name_end <= @size
      and input[1..name_end] == format.name_in(header)
    none => header.size == 0 and @size == format.next_line(input, 0)
  }
}

// Whether `input` is the piece of the file at `at`. It may add a line feed after the file's end.
spec fn is_piece(input: [u8], file: [u8], at: Int) -> Bool {
  0 <= at < file.size and at + input.size <= file.size + 1 and every i in 0..input.size {
    input[i] == if at + i < file.size { file[at + i] } else { '\n' }
  }
}

// A whole line of a piece is a line of the file.
proof fn same_line(input: [u8], file: [u8], at: Int, from: Int) {
  require is_piece(input, file, at), from >= 0, format.line_end(input, from) < input.size

  claim format.line_end(file, at + from) == at + format.line_end(input, from)
  claim format.line(file, at + from) == format.line(input, from)

  in_input = format.line_end(input, from)
  in_file = format.line_end(file, at + from)
  prove input[in_input] == '\n'
  prove in_file <= at + in_input
  prove input[in_file - at] == '\n'
  prove in_file == at + in_input
}

// So the item that a piece starts with is the file's next one, wherever the piece was cut.
proof fn same_item(item: Item, input: [u8], file: [u8], at: Int) {
  require item.starts(input), is_piece(input, file, at)

  claim 0 < item.size <= input.size
  claim if item.name_end is some(name_end) {
    1 < name_end <= item.size
      and format.reads_from(file, at)
        == [Read { name: input[1..name_end], text: input[..item.size] }]
          + format.reads_from(file, at + item.size)
  } else {
    format.reads_from(file, at) == format.reads_from(file, at + item.size)
  }

  unfold item.starts(input)
  same_line(input, file, at, 0)
  if item.name_end is some(name_end) {
    bases = format.next_line(input, 0)
    separator = format.next_line(input, bases)
    same_line(input, file, at, bases)
    same_line(input, file, at, separator)
    same_line(input, file, at, format.next_line(input, separator))
    prove format.record_end(file, at) + 1 == at + item.size
    prove format.read_at(file, at).text == input[..item.size]
    prove format.read_at(file, at).name == input[1..name_end]
  }
}

proof fn checksum_continues(file: [u8], at: Int, more: [u8]) {
  require appears_at(file, more, at)

  claim crc.crc32_of(crc.crc32_of(0, file[..at]), more) == crc.crc32_of(0, file[..at + more.size])

  crc.crc32_of_concatenation(0, file[..at], more)
  prove file[..at] + more == file[..at + more.size]
}
