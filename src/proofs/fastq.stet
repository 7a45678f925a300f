// Why the parser's claims hold.
part of fastq

// Whether this item, at the start of `input`, is the one that the file has at `at`.
spec fn Item.is_at(self, input: [u8], file: [u8], at: Int) -> Bool {
  0 <= at < file.size
    and 0 < @size <= input.size
    and at + @size == format.item_end(file, at) + 1
    and match @name_end {
      some(name_end) => format.is_record(file, at)
        and 1 < name_end <= @size
        and format.read_at(file, at).name == input[1..name_end]
        and format.read_at(file, at).text == input[..@size]
      none => format.is_blank(file, at)
    }
}

// Whether `input` is the piece of the file at `at`. It may add a line feed after the file's end.
spec fn is_piece(input: [u8], file: [u8], at: Int) -> Bool {
  0 <= at < file.size and at + input.size <= file.size + 1 and every i in 0..input.size {
    input[i] == if at + i < file.size { file[at + i] } else { '\n' }
  }
}

// A whole line of a piece is a line of the file, and one that's cut off goes on in the file.
proof fn same_line(input: [u8], file: [u8], at: Int, from: Int) {
  require is_piece(input, file, at), from >= 0

  claim if format.line_end(input, from) < input.size {
    format.line_end(file, at + from) == at + format.line_end(input, from)
      and format.line(file, at + from) == format.line(input, from)
  } else {
    from > input.size
      or at + from > file.size
      or format.line_end(file, at + from) >= at + input.size
  }
}
